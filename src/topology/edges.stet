// Finds which faces meet along each edge. A side belongs to one face, and has a direction. An edge
// is all the sides that join the same two vertices.

import ./mesh { Ends, Face, faces_at, has_edge, sorted_ends }
import ./sides { Side, are_sides_of, are_sorted, has_side, sorted_sides }

part proofs/edges

// Edge e has sides[starts[e]..starts[e + 1]], in the order of their faces.
pub type Edges {
  sides: List<Side>,
  starts: List<Size>,
  by_face: List<[Size; 3]>,
  pub readonly faces: ProofOnly<List<Face>>,
}
  claim mesh.are_distinct(@faces) and are_sides_of(@sides, @faces) and are_sorted(@sides)
  claim @starts.first() == 0 and @starts.last() == @sides.size and is_rising(@starts)
  claim @by_face.size == @faces.size
  // Each side is among those of its own edge, and sides share an edge if they have the same ends.
  claim every at, side in @sides {
    edge_of(side, @by_face) + 1 < @starts.size and is_in_run(at, edge_of(side, @by_face), @starts)
  }
  claim every one in @sides {
    every other in @sides { are_grouped(one, other, @by_face) }
  }

pub fn Edges.new(faces: [Face], vertex_count: Size) -> Edges {
  proved require mesh.are_distinct(faces)
  claim result.faces == faces

  sides = sorted_sides(faces, vertex_count)
  var starts = List<Size>(), by_face = List<[Size; 3]>.filled(faces.size, [0; 3])
  for at, side in sides {
    invariant at == 0
      or (starts.first() == 0 and edge_of(sides[at - 1], by_face) == starts.size - 1)
    invariant every i in 0..at { is_in_run(i, edge_of(sides[i], by_face), starts) }
    invariant every i in 0..at {
      every j in 0..at { are_grouped(sides[i], sides[j], by_face) }
    }

    if at == 0 or side.ends() != sides[at - 1].ends() { starts.push(at) }
    by_face[side.face][side.corner] = starts.size - 1
  }

  starts.push(sides.size)
  Edges { sides, starts, by_face, faces: proof_only(faces) }
}

pub fn Edges.count(self) -> Size { @starts.size - 1 }

pub fn Edges.sides_of(self, edge: Size) -> [Side] { @sides[@starts[edge]..@starts[edge + 1]] }

pub fn Edges.ends(self, edge: Size) -> Ends { @sides[@starts[edge]].ends() }

pub fn Edges.other_end(self, edge: Size, end: Size) -> Size {
  (low, high) = @ends(edge)
  if end == low { high } else { low }
}

// Whether an edge has an odd number of faces, so that they can't all be paired.
pub fn Edges.lacks_neighbor(self, edge: Size) -> Bool { @sides_of(edge).size % 2 == 1 }

pub fn Edges.joins(self, a: Size, b: Size) -> Bool { @between(a, b) is not none }

pub fn Edges.between(self, a: Size, b: Size) -> Size? {
  ends = sorted_ends(a, b)
  side = try @sides.get(@sides.partition_point(other => other.ends() < ends))
  if side.ends() == ends { @by_face[side.face][side.corner] } else { none }
}

// Returns the edge that leaves each of a face's corners.
pub fn Edges.around(self, face: Size) -> [Size; 3] { @by_face[face] }

// Makes the same change as mesh.flip, which is cheaper than finding the edges again.
pub fn Edges.flip(edit self, flipped: [Bool]) {
  proved require flipped.size == @faces.size
  claim @faces == mesh.all_wound(old @faces, flipped)

  for edit side in @sides {
    if flipped[side.face] {
      side = Side { ..side, corner: 2 - side.corner, from: side.to, to: side.from }
    }
  }

  for face, is_flipped in flipped {
    if is_flipped { @by_face[face].reverse() }
  }

  @faces = proof_only(mesh.all_wound(@faces, flipped))
}

spec fn edge_of(side: Side, by_face: [[Size; 3]]) -> Int {
  if side.face < by_face.size and side.corner < 3 { by_face[side.face][side.corner] } else { -1 }
}

spec fn is_in_run(at: Int, edge: Int, starts: [Size]) -> Bool {
  0 <= edge < starts.size
    and starts[edge] <= at
    and (edge + 1 == starts.size or at < starts[edge + 1])
}

spec fn are_grouped(one: Side, other: Side, by_face: [[Size; 3]]) -> Bool {
  (edge_of(one, by_face) == edge_of(other, by_face)) == (one.ends() == other.ends())
}

spec fn is_rising(numbers: [Size]) -> Bool {
  every j, number in numbers {
    every i in 0..j { numbers[i] < number }
  }
}
