// Drops scraps, which are the groups of faces that have too little area.

import graph { UnionFind }
import math
import ./edges { Edges }
import ./geometry { Point }
import ./ledger { Fate, Ledger }
import ./mesh { Face, are_distinct }

// What's left of a Ledger once its scraps are gone.
pub data Remainder { faces: List<Face> = [], sources: List<Size> = [], fates: List<Fate> = [] }

pub fn drop(take account: Ledger, vertices: [Point], scrap_size: F64) -> Remainder {
  // No area is less than 0, so a caller who gives no size doesn't wait for a search.
  if scrap_size == 0.0 {
    return Remainder { faces: account.faces, sources: account.sources, fates: account.fates }
  }

  without(account, find(account.faces, vertices, scrap_size))
}

fn without(account: Ledger, is_scrap: [Bool]) -> Remainder {
  var rest = Remainder {}, new_ids = List<Size?>()
  for id, face in account.faces {
    if is_scrap[id] {
      new_ids.push(none)
    } else {
      new_ids.push(rest.faces.size)
      rest.faces.push(face)
      rest.sources.push(account.sources[id])
    }
  }

  for fate in account.fates { rest.fates.push(renumbered(fate, new_ids)) }
  rest
}

// `new_ids` has each face's new position, or none for a scrap's.
fn renumbered(fate: Fate, new_ids: [Size?]) -> Fate {
  match fate {
    :kept(face) => if new_ids[face] is some(id) { :kept(id) } else { :dropped(:scrap) }
    :split(faces) => {
      ids = faces.filter_map(face => new_ids[face])
      if ids.is_empty() { :dropped(:scrap) } else { :split(ids) }
    }
    :dropped(reason) => :dropped(reason)
  }
}

// Returns whether each face is in a scrap.
fn find(faces: [Face], vertices: [Point], scrap_size: F64) -> List<Bool> {
  proved require are_distinct(faces)

  areas = faces.map(([a, b, c]) => geometry.area([vertices[a], vertices[b], vertices[c]]))
  var is_scrap = List.filled(faces.size, false)
  for group in groups(Edges(faces, vertices.size), faces.size) {
    // The sum is exact, so that the order of the faces doesn't matter.
    if math.exact_sum(group.map(face => areas[face])) < scrap_size {
      for face in group { is_scrap[face] = true }
    }
  }

  is_scrap
}

// Faces that share an edge are in one group, even if it's overshared. Each group is listed at the
// position of its first face, and the other lists are empty.
fn groups(edges: Edges, face_count: Size) -> List<List<Size>> {
  var sets = UnionFind()
  for edge in 0..edges.count() {
    sides = edges.sides_of(edge)
    for side in sides { _ = sets.union(sides[0].face, side.face) }
  }

  var found = List<List<Size>>.filled(face_count, [])
  for face, first in sets.labels(face_count) { found[first].push(face) }
  found
}
