// Decides whether points are all near one plane.

import ../space/geometry { Point }

// A dozen witnesses settle it, except for a round rod whose radius is all but exactly the reach.
const max_witnesses = 32

// Whether some plane is within reach of every point. The coordinates have to be near 1 or less, and
// it's quickest if the plane is level.
//
// A plane that's fitted by averages can miss points that another would reach. So this finds the
// thinnest slab around a few witnesses, and adds the points that stick out of it, until the slab is
// too thick or holds them all.
pub fn is_flat(points: [Point], reach: F64) -> Bool {
  if points.size <= 3 { return true }
  var normal = Point { x: 0.0, y: 0.0, z: 1.0 }, witnesses: List<Point> = [points[0]]
  while witnesses.size < max_witnesses {
    if thickness(points, normal) <= 2.0 * reach { return true }
    count = witnesses.size
    for way in [normal, -normal] {
      witnesses.push_unique(points.max_by(point => point.dot(way)) else panic("there are points"))
    }

    normal = thinnest_way(witnesses)
    if witnesses.size == count or thickness(witnesses, normal) > 2.0 * reach { return false }
  }

  false
}

fn thickness(points: [Point], normal: Point) -> F64 {
  var low = F64.infinity(), high = -F64.infinity()
  for point in points {
    low = min(low, point.dot(normal))
    high = max(high, point.dot(normal))
  }

  high - low
}

// The thinnest slab lies along a face of the points' hull, or along two of its edges.
fn thinnest_way(points: [Point]) -> Point {
  var lines = List<Point>()
  for at, point in points {
    lines += points[..at].filter_map(other => (point - other).normalize())
  }

  var best = lines.first()?.unit_perpendicular() else Point { x: 0.0, y: 0.0, z: 1.0 }
  var least = thickness(points, best)
  for at, line in lines {
    for other in lines[..at] {
      // Subtracting first keeps the product square to the lines when they're nearly parallel.
      normal = line.cross(other - line * line.dot(other)).normalize() else continue
      found = thickness(points, normal)
      if found < least { (best, least) = (normal, found) }
    }
  }

  best
}
