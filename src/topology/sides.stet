// Sorts the sides of a mesh's faces, so that those of one edge come together.

import ../space/geometry { Point }
import ./mesh { Ends, Face, Mesh, sorted_ends }

part proofs/sides

// `corner` is the position of `from` in the face.
pub data Side { face: Size, corner: Size, from: Size, to: Size }

pub fn Side.low(self) -> Size { min(@from, @to) }
pub fn Side.high(self) -> Size { max(@from, @to) }
pub fn Side.ends(self) -> Ends { sorted_ends(@from, @to) }

// Returns the vertex of its face that a side doesn't have.
pub fn Side.far_vertex(self, faces: [Face]) -> Size { faces[@face][(@corner + 2) % 3] }

pub fn Side.far_corner(self, owner: Mesh) -> Point { owner.vertices[@far_vertex(owner.faces)] }

// A counting sort by the lower vertex leaves only a few sides to sort by the higher one.
pub fn sorted_sides(faces: [Face], vertex_count: Size) -> List<Side> {
  proved require mesh.are_distinct(faces)
  claim are_sides_of(result, faces)
  claim are_sorted(result)

  var (sides, ends) = sides_by_low(faces, vertex_count)
  spec unsorted = sides
  var start: Size = 0
  for vertex, end in ends {
    invariant is_permutation(sides, unsorted) and sides.size == unsorted.size
    invariant every at, side in sides {
      side.low() == unsorted[at].low() and (at < start) == (side.low() < vertex)
    }

    invariant every j, side in sides {
      every i in 0..j {
        if j < start {
          comes_before(sides[i], side)
        } else {
          sides[i].low() < side.low()
            or (sides[i].low() == side.low() and sides[i].number() < side.number())
        }
      }
    }

    sides[start..end].sort_by(side => side.high())
    start = end
  }

  sides
}

// Returns the sides in order of their lower vertices, and where those of each vertex end.
fn sides_by_low(faces: [Face], vertex_count: Size) -> (List<Side>, List<Size>) {
  claim are_sides_of(result.0, faces)
  claim every at, side in result.0 {
    side.low() < result.1.size
      and every vertex, end in result.1 { (at < end) == (side.low() <= vertex) }
  }

  claim every j, side in result.0 {
    every i in 0..j {
      result.0[i].low() < side.low()
        or (result.0[i].low() == side.low() and result.0[i].number() < side.number())
    }
  }

  var next = bucket_starts(faces, vertex_count)
  spec starts = next
  var sides = List.filled(3 * faces.size, Side { face: 0, corner: 0, from: 0, to: 0 })
  for number in 0..3 * faces.size {
    invariant every vertex, end in next { end == starts[vertex] + count_low(faces, vertex, number) }
    invariant every vertex in 0..vertex_count {
      every at in starts[vertex]..next[vertex] {
        at < sides.size
          and sides[at].is_of(faces)
          and sides[at].low() == vertex
          and sides[at].number() < number
          and at == starts[vertex] + count_low(faces, vertex, sides[at].number())
      }
    }

    invariant every earlier in 0..number {
      low_of(faces, earlier) < vertex_count
        and sides.get(
          starts[low_of(faces, earlier)] + count_low(faces, low_of(faces, earlier), earlier)
        ) is some(placed)
        and placed.number() == earlier
    }

    side = side_of(number / 3, faces[number / 3], number % 3)
    prove side.low() == low_of(faces, number) and side.number() == number

    // The bucket still has room, so this overwrites no side of the next one.
    prove next[side.low()] < starts[side.low() + 1]
    sides[next[side.low()]] = side
    next[side.low()] += 1
  }

  prove every vertex in 0..vertex_count { next[vertex] == starts[vertex + 1] }
  prove every vertex in 0..vertex_count + 1 {
    every at in 0..starts[vertex] {
      at < sides.size
        and sides[at].low() < vertex
        and starts[sides[at].low()] <= at < next[sides[at].low()]
    }
  }

  prove every face in 0..faces.size {
    every corner in 0..3 { has_side(sides, face, corner) }
  } by {
    spec low = low_of(faces, 3 * face + corner)
    prove sides[starts[low] + count_low(faces, low, 3 * face + corner)].number()
      == 3 * face + corner
  }

  (sides, next)
}

// Returns how many sides come before those of each vertex, and then the total.
fn bucket_starts(faces: [Face], vertex_count: Size) -> List<Size> {
  claim result.size == vertex_count + 1
    and result[0] == 0
    and result[vertex_count] == 3 * faces.size
  claim every number in 0..3 * faces.size { low_of(faces, number) < vertex_count }
  claim every vertex in 0..vertex_count {
    result[vertex + 1] == result[vertex] + count_low(faces, vertex, 3 * faces.size)
  }

  claim every j, start in result {
    every i in 0..j { result[i] <= start }
  }

  var starts = List<Size>.filled(vertex_count + 1, 0)
  for number in 0..3 * faces.size {
    invariant starts.size == vertex_count + 1 and starts[0] == 0 and starts.sum() == number
    invariant every earlier in 0..number { low_of(faces, earlier) < vertex_count }
    invariant every vertex in 0..vertex_count {
      starts[vertex + 1] == count_low(faces, vertex, number)
    }

    starts[side_of(number / 3, faces[number / 3], number % 3).low() + 1] += 1
  }

  spec counts = starts
  for vertex in 0..vertex_count {
    invariant starts.size == counts.size
      and starts[0] == 0
      and starts[vertex] == counts[..vertex + 1].sum()
    invariant every later in vertex + 1..starts.size { starts[later] == counts[later] }
    invariant every earlier in 0..vertex {
      starts[earlier + 1] == starts[earlier] + counts[earlier + 1]
    }

    invariant every j in 0..vertex + 1 {
      every i in 0..j { starts[i] <= starts[j] }
    }

    starts[vertex + 1] += starts[vertex]
  }

  starts
}

fn side_of(id: Size, face: Face, corner: Size) -> Side {
  Side { face: id, corner, from: face[corner], to: face[(corner + 1) % 3] }
}

pub spec fn Side.is_of(self, faces: [Face]) -> Bool {
  @face < faces.size
    and @corner < 3
    and @from == faces[@face][@corner]
    and @to == faces[@face][(@corner + 1) % 3]
}

pub spec fn are_sides_of(sides: [Side], faces: [Face]) -> Bool {
  (every side in sides { side.is_of(faces) }) and every face in 0..faces.size {
    every corner in 0..3 { has_side(sides, face, corner) }
  }
}

pub spec fn has_side(sides: [Side], face: Int, corner: Int) -> Bool {
  any side in sides { side.face == face and side.corner == corner }
}

spec fn comes_before(a: Side, b: Side) -> Bool {
  a.low() < b.low()
    or (a.low() == b.low() and (a.high() < b.high() or (a.high() == b.high() and a.face < b.face)))
}

pub spec fn are_sorted(sides: [Side]) -> Bool {
  every j, side in sides {
    every i in 0..j { comes_before(sides[i], side) }
  }
}
