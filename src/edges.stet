// Finds which faces meet along each edge. A side belongs to one face, and has a direction. An edge
// is all the sides that join the same two vertices.

import ./mesh { Face }

// `corner` is the position of `from` in the face.
pub data Side { face: Size, corner: Size, from: Size, to: Size }

pub fn Side.low(self) -> Size { min(@from, @to) }
pub fn Side.high(self) -> Size { max(@from, @to) }

// Edge e has sides[starts[e]..starts[e + 1]], in the order of their faces.
pub type Edges { sides: List<Side>, starts: List<Size>, by_face: List<[Size; 3]> }

pub fn Edges.new(faces: [Face], vertex_count: Size) -> Edges {
  sides = sorted_sides(faces, vertex_count)
  var starts = List<Size>(), by_face = List<[Size; 3]>.filled(faces.size, [0; 3])
  for at, side in sides {
    if at == 0 or side.low() != sides[at - 1].low() or side.high() != sides[at - 1].high() {
      starts.push(at)
    }

    by_face[side.face][side.corner] = starts.size - 1
  }

  starts.push(sides.size)
  Edges { sides, starts, by_face }
}

pub fn Edges.count(self) -> Size { @starts.size - 1 }

pub fn Edges.sides_of(self, edge: Size) -> [Side] { @sides[@starts[edge]..@starts[edge + 1]] }

// Returns an edge's vertices, lower first.
pub fn Edges.ends(self, edge: Size) -> (Size, Size) {
  side = @sides[@starts[edge]]
  (side.low(), side.high())
}

pub fn Edges.other_end(self, edge: Size, end: Size) -> Size {
  (low, high) = @ends(edge)
  if end == low { high } else { low }
}

// Whether an edge has an odd number of faces, so that they can't all be paired.
pub fn Edges.lacks_neighbor(self, edge: Size) -> Bool { @sides_of(edge).size % 2 == 1 }

pub fn Edges.between(self, a: Size, b: Size) -> Size? {
  ends = (min(a, b), max(a, b))
  side = try @sides.get(@sides.partition_point(side => (side.low(), side.high()) < ends))
  if (side.low(), side.high()) == ends { @by_face[side.face][side.corner] } else { none }
}

// Returns the edge that leaves each of a face's corners.
pub fn Edges.around(self, face: Size) -> [Size; 3] { @by_face[face] }

// Makes the same change as mesh.flip, which is cheaper than finding the edges again.
pub fn Edges.flip(edit self, flipped: [Bool]) {
  for edit side in @sides {
    if flipped[side.face] {
      side = Side { ..side, corner: 2 - side.corner, from: side.to, to: side.from }
    }
  }

  for face, is_flipped in flipped {
    if is_flipped { @by_face[face].reverse() }
  }
}

// A counting sort by the lower vertex leaves only a few sides to sort by the higher one.
fn sorted_sides(faces: [Face], vertex_count: Size) -> List<Side> {
  var next = List<Size>.filled(vertex_count + 1, 0)
  for id, face in faces {
    for corner in 0..3 { next[side_of(id, face, corner).low() + 1] += 1 }
  }

  for vertex in 0..vertex_count { next[vertex + 1] += next[vertex] }

  var sides = List.filled(3 * faces.size, Side { face: 0, corner: 0, from: 0, to: 0 })
  for id, face in faces {
    for corner in 0..3 {
      side = side_of(id, face, corner)
      sides[next[side.low()]] = side
      next[side.low()] += 1
    }
  }

  var start: Size = 0
  for end in next {
    sides[start..end].sort_by(side => side.high())
    start = end
  }

  sides
}

fn side_of(id: Size, face: Face, corner: Size) -> Side {
  Side { face: id, corner, from: face[corner], to: face[(corner + 1) % 3] }
}
