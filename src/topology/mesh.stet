// An indexed triangle mesh.

import ../space/geometry { Bounds, Point, Triangle, is_within }

// The positions of a face's corners in a list of vertices, counterclockwise from its outward side.
pub type Face = [Size; 3]

// The two vertices of an edge, with the lower first.
pub type Ends = (Size, Size)

pub fn sorted_ends(a: Size, b: Size) -> Ends { (min(a, b), max(a, b)) }

pub data Mesh { vertices: List<Point>, faces: List<Face> }

// Returns the corners of a face.
pub fn Mesh.triangle(self, face: Face) -> Triangle {
  [@vertices[face[0]], @vertices[face[1]], @vertices[face[2]]]
}

// Turns the mesh back into loose triangles, one for each face.
pub fn Mesh.triangles(self) -> List<Triangle> { @faces.map(face => @triangle(face)) }

// Returns the box around some of a mesh's faces. There has to be at least one.
pub fn bounds_of(ids: [Size], mesh: Mesh) -> Bounds {
  var bounds = Bounds.at(mesh.vertices[mesh.faces[ids[0]][0]])
  for id in ids {
    for vertex in mesh.faces[id] { bounds.include(mesh.vertices[vertex]) }
  }

  bounds
}

pub fn is_collapsed(face: Face) -> Bool {
  face[0] == face[1] or face[1] == face[2] or face[2] == face[0]
}

// Builds a mesh from just the vertices that the faces use, numbered in the order of their first
// use.
pub fn compact(vertices: [Point], faces: [Face]) -> Mesh {
  claim is_same_shape(result.vertices, result.faces, vertices, faces)
  claim uses_every_vertex(result.faces, result.vertices.size)
  claim if are_distinct(faces) { are_distinct(result.faces) }

  var used = List<Point>(), new_ids = List<Size?>.filled(vertices.size, none)
  var renumbered = List<Face>()
  for id, face in faces {
    invariant is_renumbering(new_ids, used, vertices) and uses_every_vertex(renumbered, used.size)
    invariant renumbered.size == id and every earlier, new_face in renumbered {
      every corner in 0..3 {
        new_ids.get(faces[earlier][corner]) == some(some(new_face[corner]))
      }
    }

    a = renumber(face[0], vertices, edit used, edit new_ids)
    b = renumber(face[1], vertices, edit used, edit new_ids)
    c = renumber(face[2], vertices, edit used, edit new_ids)
    renumbered.push([a, b, c])
  }

  Mesh { vertices: used, faces: renumbered }
}

// Returns a vertex's position in `used`, and adds it there the first time.
fn renumber(id: Size, vertices: [Point], edit used: List<Point>, edit new_ids: [Size?]) -> Size {
  if new_ids[id] is some(new_id) { return new_id }
  new_ids[id] = used.size
  used.push(vertices[id])
  used.size - 1
}

// Reverses the chosen faces, each of which keeps its first corner.
pub fn flip(edit faces: [Face], flipped: [Bool]) {
  claim every id, face in old faces { faces[id] == wound(face, flipped[id]) }

  for id in 0..faces.size {
    [a, b, c] = faces[id]
    if flipped[id] { faces[id] = [a, c, b] }
  }
}

pub spec fn wound(face: Face, is_flipped: Bool) -> Face {
  if is_flipped { [face[0], face[2], face[1]] } else { face }
}

pub spec fn all_wound(faces: [Face], flipped: [Bool]) -> [Face] {
  claim result.size == faces.size
  claim every id, face in faces { result[id] == wound(face, flipped.get(id) == true) }

  range_list(0, faces.size).map(id => wound(faces.get(id) else [0; 3], flipped.get(id) == true))
}

pub spec fn has_vertex(face: Face, vertex: Int) -> Bool {
  face[0] == vertex or face[1] == vertex or face[2] == vertex
}

pub spec fn has_edge(face: Face, a: Int, b: Int) -> Bool {
  a != b and has_vertex(face, a) and has_vertex(face, b)
}

// Returns the faces that have an edge between two vertices, in order.
pub spec fn faces_at(faces: [Face], a: Int, b: Int) -> [Int] {
  opaque

  claim every id in result { 0 <= id < faces.size and has_edge(faces[id], a, b) }
  claim every id, face in faces {
    if has_edge(face, a, b) { result.has(id) }
  }

  claim every j, id in result {
    every i in 0..j { result[i] < id }
  }

  range_list(0, faces.size).filter(id => faces.get(id) is some(face) and has_edge(face, a, b))
}

pub proof fn edges_have_no_direction(faces: [Face], a: Int, b: Int) {
  about faces_at(faces, a, b)
  claim faces_at(faces, a, b) == faces_at(faces, b, a)
}

pub proof fn are_faces_at(ids: [Int], faces: [Face], a: Int, b: Int) {
  require every id in ids { 0 <= id < faces.size and has_edge(faces[id], a, b) }
  require every id, face in faces {
    if has_edge(face, a, b) { ids.has(id) }
  }

  require every j, id in ids {
    every i in 0..j { ids[i] < id }
  }

  claim ids == faces_at(faces, a, b)
}

pub spec fn is_on_border(faces: [Face], vertex: Size) -> Bool {
  any tip: Size { faces_at(faces, vertex, tip).size == 1 }
}

// Returns the two faces at an edge, unless it has more or fewer.
pub spec fn neighbors_at(faces: [Face], a: Int, b: Int) -> (Int, Int)? {
  if faces_at(faces, a, b) is [one, other] { (one, other) } else { none }
}

// Whether a face has a side that goes from a to b.
pub spec fn runs_along(face: Face, a: Int, b: Int) -> Bool {
  (face[0] == a and face[1] == b)
    or (face[1] == a and face[2] == b)
    or (face[2] == a and face[0] == b)
}

// Whether an edge has just two faces, and they disagree, by running along it in the same direction.
pub spec fn do_clash(faces: [Face], a: Int, b: Int) -> Bool {
  neighbors_at(faces, a, b) is some((one, other))
    and runs_along(faces[one], a, b) == runs_along(faces[other], a, b)
}

// Whether every edge has exactly two faces, which agree.
pub spec fn is_watertight(faces: [Face]) -> Bool {
  every a: Size {
    every b: Size {
      faces_at(faces, a, b).size == 0
        or (faces_at(faces, a, b).size == 2 and not do_clash(faces, a, b))
    }
  }
}

// Flipping leaves an edge's faces as they are. It changes whether two clash if just one is flipped.
pub proof fn flipping_an_edge(faces: [Face], flipped: [Bool], a: Int, b: Int) {
  about faces_at(all_wound(faces, flipped), a, b)
  claim faces_at(all_wound(faces, flipped), a, b) == faces_at(faces, a, b)
  claim if are_distinct(faces) and neighbors_at(faces, a, b) is some((one, other)) {
    do_clash(all_wound(faces, flipped), a, b)
      == (do_clash(faces, a, b) != do_differ(flipped, one, other))
  }

  are_faces_at(faces_at(faces, a, b), all_wound(faces, flipped), a, b)
}

// Whether just one of two faces is marked.
pub spec fn do_differ(marks: [Bool], one: Int, other: Int) -> Bool {
  (marks.get(one) == true) != (marks.get(other) == true)
}

// Whether one face has no vertex but the other's, in whatever order.
pub spec fn repeats(face: Face, other: Face) -> Bool {
  has_vertex(other, face[0]) and has_vertex(other, face[1]) and has_vertex(other, face[2])
}

// Whether each face has three different vertices, and no other face has those three.
pub spec fn are_distinct(faces: [Face]) -> Bool {
  every id, face in faces {
    face[0] != face[1]
      and face[1] != face[2]
      and face[2] != face[0]
      and every earlier in 0..id { not repeats(face, faces[earlier]) }
  }
}

// Whether the faces use all of the first `count` vertices, and no others.
pub spec fn uses_every_vertex(faces: [Face], count: Int) -> Bool {
  (every face in faces { face[0] < count and face[1] < count and face[2] < count })
    and every vertex in 0..count { is_used(faces, vertex) }
}

spec fn is_used(faces: [Face], vertex: Int) -> Bool {
  any face in faces { has_vertex(face, vertex) }
}

// Whether each of a triangle's corners is within reach of the face's matching vertex.
pub spec fn is_in_place(triangle: Triangle, face: Face, vertices: [Point], reach: F64) -> Bool {
  every corner in 0..3 {
    is_within(triangle[corner], vertices.get(face[corner]), reach)
  }
}

// Whether two lists of faces have their corners at the same points.
pub spec fn is_same_shape(
  vertices: [Point],
  faces: [Face],
  old_vertices: [Point],
  old_faces: [Face],
) -> Bool {
  faces.size == old_faces.size and every id, face in faces {
    every corner in 0..3 {
      is_same_vertex(vertices, face[corner], old_vertices, old_faces[id][corner])
    }
  }
}

spec fn is_renumbering(new_ids: [Size?], vertices: [Point], old_vertices: [Point]) -> Bool {
  every old_id, new_id in new_ids {
    if new_id is some(id) {
      is_same_vertex(vertices, id, old_vertices, old_id)
        and every other in 0..old_id { new_ids[other] != id }
    }
  }
}

spec fn is_same_vertex(vertices: [Point], id: Int, old_vertices: [Point], old_id: Int) -> Bool {
  0 <= id < vertices.size
    and 0 <= old_id < old_vertices.size
    and identical(vertices[id], old_vertices[old_id])
}
