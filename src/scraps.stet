// Drops scraps, which are the groups of faces that have too little area.

import graph { UnionFind }
import math
import ./edges { Edges }
import ./geometry { Point }
import ./ledger { Fate, Ledger, sorted }
import ./mesh { Face, are_distinct }
import ./weld { Welding }

// What's left of a Ledger once its scraps are gone.
pub data Remainder { faces: List<Face> = [], sources: List<Size> = [], fates: List<Fate> = [] }

pub fn drop(take account: Ledger, welding: Welding, scrap_size: F64) -> Remainder {
  // No area is less than 0, so a caller who gives no size doesn't wait for a search.
  if scrap_size == 0.0 {
    return Remainder { faces: account.faces, sources: account.sources, fates: account.fates }
  }

  is_scrap = find(account.faces, welding.vertices, scrap_size)
  without(account, is_scrap, lie_on_scraps(welding.wholes, account, is_scrap))
}

fn without(account: Ledger, is_scrap: [Bool], is_on_scrap: [Bool]) -> Remainder {
  var rest = Remainder {}, new_ids = List<Size?>()
  for id, face in account.faces {
    if is_scrap[id] {
      new_ids.push(none)
    } else {
      new_ids.push(rest.faces.size)
      rest.faces.push(face)
      rest.sources.push(account.sources[id])
    }
  }

  for triangle, fate in account.fates {
    // These reasons say that the mesh has the triangle already, so a scrap's copy can't keep one.
    rest.fates.push(match fate {
      :dropped(:duplicate_of(original)) if rest.fates[original] is :dropped(_) => :dropped(:scrap)
      :dropped(:duplicate_of(_) | :covered) if is_on_scrap[triangle] => :dropped(:scrap)
      else => renumbered(fate, new_ids)
    })
  }

  rest
}

// `new_ids` has each face's new position, or none for a scrap's.
fn renumbered(fate: Fate, new_ids: [Size?]) -> Fate {
  match fate {
    :kept(face) => if new_ids[face] is some(id) { :kept(id) } else { :dropped(:scrap) }
    :split(faces) => {
      ids = faces.filter_map(face => new_ids[face])
      if ids.is_empty() { :dropped(:scrap) } else { :split(ids) }
    }
    :dropped(reason) => :dropped(reason)
  }
}

// Returns whether each triangle has the vertices of a scrap's face, or of a triangle that such
// faces cover.
fn lie_on_scraps(wholes: [Face?], account: Ledger, is_scrap: [Bool]) -> List<Bool> {
  var gone = Set<Face>()
  for id, face in account.faces {
    if is_scrap[id] { gone.add(sorted(face)) }
  }

  for triangle, parts in account.covered {
    if parts.all(part => gone.has(sorted(part))) {
      gone.add(sorted(wholes[triangle] else panic("a covered triangle is finite")))
    }
  }

  wholes.map(whole => whole is some(face) and gone.has(sorted(face)))
}

// Returns whether each face is in a scrap.
fn find(faces: [Face], vertices: [Point], scrap_size: F64) -> List<Bool> {
  proved require are_distinct(faces)

  areas = faces.map(([a, b, c]) => geometry.area([vertices[a], vertices[b], vertices[c]]))
  var is_scrap = List.filled(faces.size, false)
  for group in groups(Edges(faces, vertices.size), faces.size) {
    // The sum is exact, so that the order of the faces doesn't matter.
    if math.exact_sum(group.map(face => areas[face])) < scrap_size {
      for face in group { is_scrap[face] = true }
    }
  }

  is_scrap
}

// Faces that share an edge are in one group, even if it's overshared. Each group is listed at the
// position of its first face, and the other lists are empty.
fn groups(edges: Edges, face_count: Size) -> List<List<Size>> {
  var sets = UnionFind()
  for edge in 0..edges.count() {
    sides = edges.sides_of(edge)
    for side in sides { _ = sets.union(sides[0].face, side.face) }
  }

  var found = List<List<Size>>.filled(face_count, [])
  for face, first in sets.labels(face_count) { found[first].push(face) }
  found
}
