// Finds scraps, which are the groups of faces that have too little area.

import graph { UnionFind }
import math
import ./edges { Edges }
import ./geometry { Point }
import ./mesh { Face, are_distinct }

// Returns whether each face is in a scrap.
pub fn find(faces: [Face], vertices: [Point], scrap_size: F64) -> List<Bool> {
  proved require are_distinct(faces)

  areas = faces.map(([a, b, c]) => geometry.area([vertices[a], vertices[b], vertices[c]]))
  var is_scrap = List.filled(faces.size, false)
  for group in groups(Edges(faces, vertices.size), faces.size) {
    // The sum is exact, so that the order of the faces doesn't matter.
    if math.exact_sum(group.map(face => areas[face])) < scrap_size {
      for face in group { is_scrap[face] = true }
    }
  }

  is_scrap
}

// Faces that share an edge are in one group, even if it's overshared. Each group is listed at the
// position of its first face, and the other lists are empty.
fn groups(edges: Edges, face_count: Size) -> List<List<Size>> {
  var sets = UnionFind()
  for edge in 0..edges.count() {
    sides = edges.sides_of(edge)
    for side in sides { _ = sets.union(sides[0].face, side.face) }
  }

  var found = List<List<Size>>.filled(face_count, [])
  for face, first in sets.labels(face_count) { found[first].push(face) }
  found
}
