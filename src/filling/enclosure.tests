import math { tau }
import random

test "a point is inside just if the outline winds round it" (seed: u32) {
  var rng = random.new(seed)
  count = 3 + rng.below(40)
  outline = List.filled_by(count, at => {
    angle = tau * F64(at) / F64(count)
    Point { x: angle.cos(), y: angle.sin(), z: 0.0 } * (0.1 + rng.float())
  })

  // Half of the points are level with a corner.
  points = List.filled_by(rng.below(60), _ => {
    y = if rng.chance(0.5) { outline[rng.below(count)].y } else { 2.0 * rng.float() - 1.0 }
    Point { x: 2.0 * rng.float() - 1.0, y, z: 0.0 }
  })

  for id, is_inside in are_inside(points, outline) {
    var turn = 0.0
    for at in 0..count {
      (from, to) = (outline[at] - points[id], outline[(at + 1) % count] - points[id])
      turn += from.cross(to).z.atan2(from.dot(to))
    }

    expect is_inside == (turn > 1.0)
  }
}
