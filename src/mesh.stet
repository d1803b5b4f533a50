// An indexed triangle mesh.

import ./geometry { Point, Triangle }

// The positions of a face's corners in a list of vertices, counterclockwise from its outward side.
pub type Face = [Size; 3]

pub data Mesh { vertices: List<Point>, faces: List<Face> }

// Returns the corners of a face.
pub fn Mesh.triangle(self, face: Face) -> Triangle {
  [@vertices[face[0]], @vertices[face[1]], @vertices[face[2]]]
}

// Turns the mesh back into loose triangles, one for each face.
pub fn Mesh.triangles(self) -> List<Triangle> { @faces.map(face => @triangle(face)) }

pub fn is_collapsed(face: Face) -> Bool {
  face[0] == face[1] or face[1] == face[2] or face[2] == face[0]
}

// Builds a mesh from just the vertices that the faces use, numbered in the order of their first
// use.
pub fn compact(vertices: [Point], faces: [Face]) -> Mesh {
  claim result.faces.size == faces.size

  var used = List<Point>(), new_ids = List<Size?>.filled(vertices.size, none)
  var renumbered = List<Face>()
  for face in faces {
    a = renumber(face[0], vertices, edit used, edit new_ids)
    b = renumber(face[1], vertices, edit used, edit new_ids)
    c = renumber(face[2], vertices, edit used, edit new_ids)
    renumbered.push([a, b, c])
  }

  Mesh { vertices: used, faces: renumbered }
}

// Returns a vertex's position in `used`, and adds it there the first time.
fn renumber(id: Size, vertices: [Point], edit used: List<Point>, edit new_ids: [Size?]) -> Size {
  if new_ids[id] is some(new_id) { return new_id }
  new_ids[id] = used.size
  used.push(vertices[id])
  used.size - 1
}

// Reverses the chosen faces, each of which keeps its first corner.
pub fn flip(edit faces: [Face], flipped: [Bool]) {
  for id in 0..faces.size {
    [a, b, c] = faces[id]
    if flipped[id] { faces[id] = [a, c, b] }
  }
}
