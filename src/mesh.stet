// An indexed triangle mesh.

import ./geometry { Point, Triangle }

// The positions of a face's corners in a list of vertices, counterclockwise from its outward side.
pub type Face = [Size; 3]

pub data Mesh { vertices: List<Point>, faces: List<Face> }

// Returns the corners of a face.
pub fn Mesh.triangle(self, face: Face) -> Triangle {
  [@vertices[face[0]], @vertices[face[1]], @vertices[face[2]]]
}

// Turns the mesh back into loose triangles, one for each face.
pub fn Mesh.triangles(self) -> List<Triangle> { @faces.map(face => @triangle(face)) }

pub fn is_collapsed(face: Face) -> Bool {
  face[0] == face[1] or face[1] == face[2] or face[2] == face[0]
}
