// Divides a mesh into groups of faces that share edges. Unlike a piece, a group reaches across an
// overshared edge.

import graph { UnionFind }
import ./edges { Edges, are_exact }
import ./mesh { Face, do_differ, faces_at }
import ./pieces { has_face }

// A group has the number of its first face, and the other lists in `all` are empty.
pub data Groups { all: List<List<Size>>, group_of: List<Size> }

pub fn Groups.new(edges: Edges, face_count: Size) -> Groups {
  proved require face_count == edges.faces.size
  claim result.are_of(edges.faces)

  group_of = first_faces(edges, face_count)
  var all = List<List<Size>>.filled(face_count, [])
  for face, group in group_of {
    invariant all.size == face_count and every id, members in all {
      every at, member in members {
        member < face
          and group_of[member] == id
          and every earlier in 0..at { members[earlier] < member }
      }
    }

    invariant every earlier in 0..face { has_face(all[group_of[earlier]], earlier) }

    all[group].push(face)
  }

  Groups { all, group_of }
}

// Returns the first face of each face's group.
pub fn first_faces(edges: Edges, face_count: Size) -> List<Size> {
  proved require face_count == edges.faces.size
  claim numbers_groups(result, edges.faces)

  proof are_exact(edges)
  var sets = UnionFind()
  for edge in 0..edges.count() {
    invariant joins_only_by_edges(sets, edges.faces) and joins_first_edges(sets, edges, edge)

    sides = edges.sides_of(edge)
    for at, side in sides {
      invariant joins_only_by_edges(sets, edges.faces) and joins_first_edges(sets, edges, edge)
      invariant every earlier in 0..at {
        sets.smallest_in_set(sides[earlier].face) == sets.smallest_in_set(sides[0].face)
      }

      spec ids = faces_at(edges.faces, edges.ends(edge).0, edges.ends(edge).1)
      prove ids[0] == sides[0].face and ids[at] == side.face
      _ = sets.union(sides[0].face, side.face)
    }
  }

  sets.labels(face_count)
}

// Whether these are the groups, and each lists its own faces once.
pub spec fn Groups.are_of(self, faces: [Face]) -> Bool {
  numbers_groups(@group_of, faces)
    and (every face, id in @group_of { id < @all.size and has_face(@all[id], face) })
    and every id, members in @all {
      every at, member in members {
        @group_of.get(member) == id and every earlier in 0..at { members[earlier] < member }
      }
    }
}

// Whether two faces have the same number just when a chain of shared edges joins them. There's such
// a chain if any marking that treats each edge's faces alike has to treat the two alike.
spec fn numbers_groups(group_of: [Size], faces: [Face]) -> Bool {
  group_of.size == faces.size
    and (every a: Size {
      every b: Size {
        every face in faces_at(faces, a, b) { group_of[face] == group_of[faces_at(faces, a, b)[0]] }
      }
    })
    and every marks: List<Bool> {
      if is_alike_at_edges(marks, faces) {
        every one, group in group_of {
          every other in 0..faces.size {
            if group_of[other] == group { not do_differ(marks, one, other) }
          }
        }
      }
    }
}

spec fn is_alike_at_edges(marks: [Bool], faces: [Face]) -> Bool {
  every a: Size {
    every b: Size {
      every face in faces_at(faces, a, b) { not do_differ(marks, face, faces_at(faces, a, b)[0]) }
    }
  }
}

spec fn joins_only_by_edges(sets: UnionFind, faces: [Face]) -> Bool {
  every marks: List<Bool> {
    if is_alike_at_edges(marks, faces) {
      every face in 0..faces.size { not do_differ(marks, face, sets.smallest_in_set(face)) }
    }
  }
}

spec fn joins_first_edges(sets: UnionFind, edges: Edges, count: Int) -> Bool {
  count <= edges.count() and every edge in 0..count {
    joins_all(sets, faces_at(edges.faces, edges.ends(edge).0, edges.ends(edge).1))
  }
}

spec fn joins_all(sets: UnionFind, faces: [Int]) -> Bool {
  every face in faces { sets.smallest_in_set(face) == sets.smallest_in_set(faces[0]) }
}
