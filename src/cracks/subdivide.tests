import random
import vectors { vec3 }

const corners: List<Point> = [vec3(0.0, 0.0, 0.0), vec3(256.0, 0.0, 0.0), vec3(0.0, 256.0, 0.0)]

// Positive if the part faces up.
fn area(part: Face, vertices: [Point]) -> F64 {
  (vertices[part[1]] - vertices[part[0]]).cross(vertices[part[2]] - vertices[part[0]]).z / 2.0
}

test "the parts tile the face, and none is flat or folded" (places: [Set<u8>; 3]) {
  var vertices = copy corners, stops: [List<Size>; 3] = [[], [], []]
  for side in 0..3 {
    for place in places[side].keys().sorted() {
      if place == 0 { continue }
      stops[side].push(vertices.size)
      vertices.push(corners[side].mix(corners[(side + 1) % 3], F64(place) / 256.0))
    }
  }

  parts = subdivide([0, 1, 2], stops, vertices)
  var total = 0.0
  for part in parts {
    expect area(part, vertices) > 0.0
    total += area(part, vertices)
  }

  expect parts.size == vertices.size - 2 and total == area([0, 1, 2], corners)
}

test "a stop that's slightly inside the face doesn't fold a part" {
  vertices = corners + [vec3(253.0, 0.25, 0.0), vec3(0.0, 6.0, 0.0)]
  expect subdivide([0, 1, 2], [[3], [], [4]], vertices).all(part => area(part, vertices) > 0.0)
}

test "a face with a corner on its opposite side has no parts" {
  expect subdivide([0, 1, 2], [[2], [], []], corners).is_empty()
}

test "a vertex on two sides pinches off the tip between them" {
  expect subdivide([0, 1, 2], [[3], [], [3]], corners + [vec3(1.0, 1.0, 0.0)]) == [[3, 1, 2]]
}

fn add_step(edit balances: Map<(Size, Size), Int>, from: Size, to: Size) {
  balances.get_or_insert((min(from, to), max(from, to)), 0) += (to - from).sign()
}

test "the parts have the face's outline, however it's pinched" (seed: u32) {
  var rng = random.new(seed), stops: [List<Size>; 3] = [[], [], []]
  var balances = Map<(Size, Size), Int>()
  vertices = List.filled_by(9, _ => vec3(rng.float(), rng.float(), rng.float()))
  for side in 0..3 {
    others: List<Size> = [(side + 2) % 3, 3, 4, 5, 6, 7, 8]
    count = rng.below(5)
    stops[side] = rng.sample(others, count)
    var at: Size = side
    for next in stops[side] + [(side + 1) % 3] {
      add_step(edit balances, replace(edit at, next), next)
    }
  }

  for part in subdivide([0, 1, 2], stops, vertices) {
    expect Set.of(part).size == 3
    for corner in 0..3 {
      add_step(edit balances, part[(corner + 1) % 3], part[corner])
    }
  }

  expect balances.all((_, balance) => balance == 0)
}
