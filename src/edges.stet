// Finds which faces meet along each edge. A side belongs to one face, and has a direction. An edge
// is all the sides that join the same two vertices.

import ./mesh { Face, faces_at, has_edge }
import ./sides { Side, are_sides_of, are_sorted, has_side, sorted_sides }

// Edge e has sides[starts[e]..starts[e + 1]], in the order of their faces.
pub type Edges {
  sides: List<Side>,
  starts: List<Size>,
  by_face: List<[Size; 3]>,
  pub readonly faces: ProofOnly<List<Face>>,
}
  claim mesh.are_distinct(@faces) and are_sides_of(@sides, @faces) and are_sorted(@sides)
  claim @starts.first() == 0 and @starts.last() == @sides.size and is_rising(@starts)
  claim @by_face.size == @faces.size
  // Each side is among those of its own edge, and sides share an edge if they have the same ends.
  claim every at, side in @sides {
    @by_face[side.face][side.corner] + 1 < @starts.size
      and @starts[@by_face[side.face][side.corner]]
        <= at
        < @starts[@by_face[side.face][side.corner] + 1]
  }
  claim every one in @sides {
    every other in @sides {
      (@by_face[one.face][one.corner] == @by_face[other.face][other.corner])
        == (one.ends() == other.ends())
    }
  }

pub fn Edges.new(faces: [Face], vertex_count: Size) -> Edges {
  proved require mesh.are_distinct(faces)
  claim result.faces == faces

  sides = sorted_sides(faces, vertex_count)
  var starts = List<Size>(), by_face = List<[Size; 3]>.filled(faces.size, [0; 3])
  for at, side in sides {
    invariant at == 0
      or (starts.first() == 0
        and by_face[sides[at - 1].face][sides[at - 1].corner] == starts.size - 1)
    invariant every i in 0..at {
      by_face[sides[i].face][sides[i].corner] < starts.size
        and starts[by_face[sides[i].face][sides[i].corner]]
          <= i
          < (starts.get(by_face[sides[i].face][sides[i].corner] + 1) else at)
    }

    invariant every i in 0..at {
      every j in 0..at {
        (by_face[sides[i].face][sides[i].corner] == by_face[sides[j].face][sides[j].corner])
          == (sides[i].ends() == sides[j].ends())
      }
    }

    if at == 0 or side.ends() != sides[at - 1].ends() { starts.push(at) }
    by_face[side.face][side.corner] = starts.size - 1
  }

  starts.push(sides.size)
  Edges { sides, starts, by_face, faces: proof_only(faces) }
}

pub fn Edges.count(self) -> Size { @starts.size - 1 }

pub fn Edges.sides_of(self, edge: Size) -> [Side] { @sides[@starts[edge]..@starts[edge + 1]] }

// Returns an edge's vertices, lower first.
pub fn Edges.ends(self, edge: Size) -> (Size, Size) { @sides[@starts[edge]].ends() }

pub fn Edges.other_end(self, edge: Size, end: Size) -> Size {
  (low, high) = @ends(edge)
  if end == low { high } else { low }
}

// Whether an edge has an odd number of faces, so that they can't all be paired.
pub fn Edges.lacks_neighbor(self, edge: Size) -> Bool { @sides_of(edge).size % 2 == 1 }

pub fn Edges.between(self, a: Size, b: Size) -> Size? {
  ends = (min(a, b), max(a, b))
  side = try @sides.get(@sides.partition_point(side => side.ends() < ends))
  if side.ends() == ends { @by_face[side.face][side.corner] } else { none }
}

// Returns the edge that leaves each of a face's corners.
pub fn Edges.around(self, face: Size) -> [Size; 3] { @by_face[face] }

// Makes the same change as mesh.flip, which is cheaper than finding the edges again.
pub fn Edges.flip(edit self, flipped: [Bool]) {
  proved require flipped.size == @faces.size
  claim @faces == mesh.all_wound(old @faces, flipped)

  for edit side in @sides {
    if flipped[side.face] {
      side = Side { ..side, corner: 2 - side.corner, from: side.to, to: side.from }
    }
  }

  for face, is_flipped in flipped {
    if is_flipped { @by_face[face].reverse() }
  }

  @faces = proof_only(mesh.all_wound(@faces, flipped))
}

spec fn is_rising(numbers: [Size]) -> Bool {
  every j, number in numbers {
    every i in 0..j { numbers[i] < number }
  }
}

// Whether each edge has the sides of exactly the faces that meet there, and each side is in the one
// edge that has its ends.
pub spec fn Edges.is_exact(self) -> Bool {
  (every edge in 0..@count() { @is_edge(edge) })
    and (every face in 0..@faces.size {
      every corner in 0..3 { @has_side_of(face, corner) }
    })
    and (every a: Size {
      every b: Size {
        if faces_at(@faces, a, b).size > 0 {
          any edge in 0..@count() { @ends(edge) == (min(a, b), max(a, b)) }
        }
      }
    })
    and every edge in 0..@count() {
      every other in 0..edge { @ends(other) != @ends(edge) }
    }
}

spec fn Edges.is_edge(self, edge: Size) -> Bool {
  edge < @count()
    and @sides_of(edge).size > 0
    and @ends(edge).0 < @ends(edge).1
    and @sides_of(edge).map(side => Int(side.face))
      == faces_at(@faces, @ends(edge).0, @ends(edge).1)
    and every side in @sides_of(edge) {
      side.is_of(@faces) and side.ends() == @ends(edge) and @around(side.face)[side.corner] == edge
    }
}

spec fn Edges.has_side_of(self, face: Int, corner: Int) -> Bool {
  0 <= face < @faces.size
    and 0 <= corner < 3
    and @around(face)[corner] < @count()
    and has_side(@sides_of(@around(face)[corner]), face, corner)
}

pub proof fn are_exact(edges: Edges) {
  claim edges.is_exact()

  prove every edge in 0..edges.count() { edges.is_edge(edge) } by {
    edge_has_its_faces(edges, edge)
  }

  prove every face in 0..edges.faces.size {
    every corner in 0..3 { edges.has_side_of(face, corner) }
  }

  prove every a: Size {
    every b: Size {
      if faces_at(edges.faces, a, b).size > 0 {
        any edge in 0..edges.count() { edges.ends(edge) == (min(a, b), max(a, b)) }
      }
    }
  } by {
    spec face = faces_at(edges.faces, a, b)[0]
    prove edges.has_side_of(face, 0) and edges.has_side_of(face, 1) and edges.has_side_of(face, 2)
  }
}

proof fn edge_has_its_faces(edges: Edges, edge: Size) {
  require edge < edges.count()
  claim edges.is_edge(edge)

  spec ids = edges.sides_of(edge).map(side => Int(side.face))
  spec (low, high) = edges.ends(edge)

  mesh.are_faces_at(ids, edges.faces, low, high)
}
