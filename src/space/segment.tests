import random { Rng }
import vectors { vec3 }

fn grid_point(edit rng: Rng) -> Point {
  vec3(F64(rng.below(7)), F64(rng.below(7)), F64(rng.below(7)))
}

test "no box is passed over if it holds a point that lands" (seed: u32) {
  var rng = random.new(seed)
  unit = each(1.0, 0.1, 1e-250, 1e250)
  for _ in 0..200 {
    (from, to, point) =
      (grid_point(edit rng) * unit, grid_point(edit rng) * unit, grid_point(edit rng) * unit)
    if from == to { continue }
    segment = Segment(from, to)
    reach = segment.offset(point)
    var box = Bounds.at(point)
    if rng.chance(0.5) { box.include(grid_point(edit rng) * unit) }
    if segment.passes_by(point, reach) { expect segment.may_reach(box, reach) }
  }
}

test "a long diagonal passes over a box that's beside it" {
  diagonal = Segment(vec3(0.0, 0.0, 0.0), vec3(9.0, 9.0, 9.0))
  expect not diagonal.may_reach(Bounds { low: vec3(6.0, 1.0, 1.0), high: vec3(8.0, 3.0, 8.0) }, 0.5)
}

test "a segment is measured accurately near one end, however far off the other is" (seed: u32) {
  var rng = random.new(seed)
  (near, point, heading) = (grid_point(edit rng), grid_point(edit rng), grid_point(edit rng) - 2.5)
  far = near + heading * F64(1).ldexp(each(0, 30, 60, 127, 1000))
  segment = each(Segment(near, far), Segment(far, near))
  expected = (point - near).cross(heading).length() / heading.length()
  expect (segment.offset(point) - expected).abs() < 1e-12
  if expected > 0.01 { expect not segment.may_reach(Bounds.at(point), 0.001) }
}

test "two faces spread as far as the narrower one gets from the other, at any scale" {
  unit = each(1.0, 1e-250, 1e250)
  hinge = Segment(vec3(0.0, 0.0, 0.0), vec3(0.0, 0.0, 1.0) * unit)
  (far, expected) = each(
    (vec3(2.0, 0.0, 7.0), 0.0),
    (vec3(4.0, 3.0, 0.0), 3.0),
    (vec3(-4.0, 3.0, 0.0), 5.0),
    (vec3(0.0, 0.0, 2.0), 0.0),
  )
  expect (hinge.spread(vec3(9.0, 0.0, 0.0) * unit, far * unit) / unit - expected).abs() < 1e-12
}

test "a box beside a segment is passed over, however far out they are along another axis" (
  mark: F64,
  seed: u32,
) {
  if not mark.is_finite() { return }
  var rng = random.new(seed)
  axis = each(vec3(1.0, 0.0, 0.0), vec3(0.0, 1.0, 0.0), vec3(0.0, 0.0, 1.0))
  for _ in 0..50 {
    level = List.filled_by(3, _ => grid_point(edit rng).times(vec3(1.0, 1.0, 1.0) - axis))
    if level[0] == level[1] { continue }
    lifted = level.map(point => if rng.chance(0.7) { point + axis * mark } else { point })
    segment = Segment(lifted[0], lifted[1])
    is_searched = segment.may_reach(Bounds.at(lifted[2]), 0.01)
    if segment.passes_by(lifted[2], 0.01) { expect is_searched }
    if Segment(level[0], level[1]).offset(level[2]) > 0.1 { expect not is_searched }
  }
}
