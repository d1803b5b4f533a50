// Plain geometry for the tests to judge a mesh by. It shares no code with mend.

import mend { Face, Point, Triangle }

// Where the point of the segment ab that's nearest to p is, from 0 at a to 1 at b.
pub fn fraction_along(p: Point, a: Point, b: Point) -> F64 {
  ((p - a).dot(b - a) / (b - a).length_squared()).clamp(0.0, 1.0)
}

pub fn segment_gap(p: Point, a: Point, b: Point) -> F64 {
  (p - a.mix(b, fraction_along(p, a, b))).length()
}

// The distance from p to the nearest of a triangle's sides.
pub fn outline_gap(p: Point, triangle: Triangle) -> F64 {
  [a, b, c] = triangle
  min(segment_gap(p, a, b), min(segment_gap(p, b, c), segment_gap(p, c, a)))
}

// The distance from p to the nearest point of a triangle.
pub fn surface_gap(p: Point, triangle: Triangle) -> F64 {
  [a, b, c] = triangle
  up = normal(triangle)
  is_over = [[a, b, p], [b, c, p], [c, a, p]].all(part => normal(part).dot(up) > 0.0)
  if is_over and up.length() > 1e-12 {
    (p - a).dot(up).abs() / up.length()
  } else {
    outline_gap(p, triangle)
  }
}

pub fn normal(triangle: Triangle) -> Point {
  [a, b, c] = triangle
  (b - a).cross(c - a)
}

pub fn area(triangles: [Triangle]) -> F64 {
  triangles.sum(triangle => normal(triangle).length()) / 2.0
}

// Returns a model's corners in order of x, counting those that differ only by rounding as one.
pub fn vertices_of(model: [Triangle]) -> List<Point> {
  var vertices = List<Point>()
  for corner in model.flat_map(triangle => triangle).sorted_by(corner => corner.x) {
    near = vertices[vertices.partition_point(vertex => vertex.x < corner.x - 1e-12)..]
    if near.all(vertex => (vertex - corner).length() > 1e-12) { vertices.push(corner) }
  }

  vertices
}

// The vertices have to be in order of x.
pub fn smallest_gap(vertices: [Point]) -> F64 {
  var gap = F64.infinity()
  for at, vertex in vertices {
    for other in vertices[at + 1..] {
      if other.x - vertex.x > gap { break }
      gap = min(gap, (other - vertex).length())
    }
  }

  gap
}

pub fn pair(a: Size, b: Size) -> [Size; 2] { [min(a, b), max(a, b)] }

pub fn faces_by_edge(faces: [Face]) -> Map<[Size; 2], List<Size>> {
  var found = Map<[Size; 2], List<Size>>()
  for id, [a, b, c] in faces {
    for edge in [pair(a, b), pair(b, c), pair(c, a)] { found.get_or_insert(edge, []).push(id) }
  }

  found
}

pub fn runs_along(face: Face, edge: [Size; 2]) -> Bool {
  [a, b, c] = face
  edge == [a, b] or edge == [b, c] or edge == [c, a]
}
