import random { Rng }

fn turned(points: [Point], edit rng: Rng) -> List<Point> {
  x = Point { x: rng.normal(), y: rng.normal(), z: rng.normal() }.normalize_or_zero()
  y = x.unit_perpendicular() else panic("x has a length")
  points.map(p => x * p.x + y * p.y + x.cross(y) * p.z)
}

test "points within reach of a plane are flat, however unevenly they lie" (seed: u32) {
  var rng = random.new(seed)
  (share, width) = (rng.float(), each(1.0, 0.02))
  points = List.filled_by(4 + rng.below(60), _ => {
    Point {
      x: rng.float(),
      y: width * rng.float(),
      z: if rng.chance(share) { 0.001 } else { -0.001 },
    }
  })

  expect is_flat(turned(points, edit rng), 0.001001)
}

test "a twisted square is flat just if the reach covers the twist" (seed: u32) {
  var rng = random.new(seed)
  var places: List<(F64, F64)> = [(1.0, 1.0), (-1.0, 1.0), (-1.0, -1.0), (1.0, -1.0)]
  for _ in 0..rng.below(30) { places.push((rng.float(), rng.float())) }
  rng.shuffle(edit places)
  points = turned(places.map(((x, y)) => Point { x, y, z: 0.01 * x * y }), edit rng)
  expect is_flat(points, 0.01001) and not is_flat(points, 0.00999)
}

test "points in a line are flat" (seed: u32) {
  var rng = random.new(seed)
  points = List.filled_by(6, _ => Point { x: rng.float(), y: 0.0, z: 0.0 })
  expect is_flat(turned(points, edit rng), 1e-14)
}
