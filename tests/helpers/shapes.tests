// Models for the tests to mend.

import math { pi, tau }
import mend { Point, Triangle, point }
import random { Rng }

// A hole limit that every hole is within.
pub const any_length = F64.infinity()

pub fn flat(x: F64, y: F64) -> Point { point(x, y, 0.0) }

pub fn quad(a: Point, b: Point, c: Point, d: Point) -> List<Triangle> { [[a, b, c], [a, c, d]] }

// A rectangle that faces up.
pub fn tile(left: F64, bottom: F64, right: F64, top: F64) -> List<Triangle> {
  quad(flat(left, bottom), flat(right, bottom), flat(right, top), flat(left, top))
}

// A cube that faces outward. Each side is a grid with its own number of rows, so sides whose
// numbers differ meet in T-junctions.
pub fn cube(low: Point, size: F64, rows: [Int; 6] = [1; 6]) -> List<Triangle> {
  axes = [point(size, 0.0, 0.0), point(0.0, size, 0.0), point(0.0, 0.0, size)]
  var triangles = List<Triangle>()
  for axis in 0..3 {
    (u, v) = (axes[(axis + 1) % 3], axes[(axis + 2) % 3])
    triangles += grid(low, v, u, rows[2 * axis])
    triangles += grid(low + axes[axis], u, v, rows[2 * axis + 1])
  }

  triangles
}

pub fn unit_cube() -> List<Triangle> { cube(flat(0.0, 0.0), 1.0) }

// A cube of side 10.
pub fn block(x: F64 = 0.0, y: F64 = 0.0, z: F64 = 0.0, rows: Int = 1) -> List<Triangle> {
  cube(point(x, y, z), 10.0, [rows; 6])
}

// A box that faces outward. Each side is a grid of up to `most` rows and `most` columns.
pub fn patchwork(low: Point, size: Point, most: Int, edit rng: Rng) -> List<Triangle> {
  axes = [point(size.x, 0.0, 0.0), point(0.0, size.y, 0.0), point(0.0, 0.0, size.z)]
  var triangles = List<Triangle>()
  for axis in 0..3 {
    (u, v) = (axes[(axis + 1) % 3], axes[(axis + 2) % 3])
    for (origin, right, up) in [(low, v, u), (low + axes[axis], u, v)] {
      (columns, rows) = (1 + rng.below(most), 1 + rng.below(most))
      triangles += surface(columns, rows, (s, t) => origin + right * s + up * t)
    }
  }

  triangles
}

pub fn grid(origin: Point, u: Point, v: Point, rows: Int) -> List<Triangle> {
  surface(rows, rows, (s, t) => origin + u * s + v * t)
}

// Covers the image of the unit square with quads.
pub fn surface(columns: Int, rows: Int, at: fn(F64, F64) -> Point) -> List<Triangle> {
  var triangles = List<Triangle>()
  for i in 0..columns {
    for j in 0..rows {
      (left, right) = (F64(i) / F64(columns), F64(i + 1) / F64(columns))
      (bottom, top) = (F64(j) / F64(rows), F64(j + 1) / F64(rows))
      triangles += quad(at(left, bottom), at(right, bottom), at(right, top), at(left, top))
    }
  }

  triangles
}

// A ring-shaped strip, which is one-sided if it has an odd number of half twists.
pub fn band(half_twists: Int, columns: Int = 24, rows: Int = 2) -> List<Triangle> {
  surface(columns, rows, (s, t) => {
    (angle, tilt) = (tau * s, pi * F64(half_twists) * s)
    radius = 5.0 + (t - 0.5) * tilt.cos()
    point(radius * angle.cos(), radius * angle.sin(), (t - 0.5) * tilt.sin())
  })
}

// A torus that faces outward. Its tube has a radius of 1.
pub fn torus(ring_radius: F64 = 3.0, columns: Int = 20, rows: Int = 10) -> List<Triangle> {
  surface(columns, rows, (s, t) => {
    (around, tilt) = (tau * (s - s.floor()), tau * (t - t.floor()))
    radius = ring_radius + tilt.cos()
    point(radius * around.cos(), radius * around.sin(), tilt.sin())
  })
}

// A sphere of radius 1, which faces outward. Half of the triangles at its poles have no area.
pub fn sphere() -> List<Triangle> {
  surface(32, 16, (s, t) => {
    (around, radius) = (tau * s, (pi * t).sin())
    point(radius * around.cos(), radius * around.sin(), -(pi * t).cos())
  })
}

pub fn circle(sides: Int, radius: F64) -> List<Point> {
  List.filled_by(sides, i => {
    angle = tau * F64(i) / F64(sides)
    flat(angle.cos(), angle.sin()) * radius
  })
}

// A cone of radius 1, whose base is a fan of thin triangles from one point on its rim.
pub fn cone(sides: Int) -> List<Triangle> {
  rim = circle(sides, 1.0)
  var triangles = List<Triangle>()
  for i in 0..sides {
    triangles.push([rim[i], rim[(i + 1) % sides], point(0.0, 0.0, 1.0)])
  }

  for i in 2..sides { triangles.push([rim[0], rim[i], rim[i - 1]]) }
  triangles
}

// The base of that cone, as an open sheet.
pub fn disc(sides: Int) -> List<Triangle> { cone(sides)[sides..] }

// A cylinder of radius 10, whose caps are fans like the cone's base.
pub fn cylinder(sides: Int) -> List<Triangle> {
  low = circle(sides, 10.0)
  high = low.map(corner => corner + point(0.0, 0.0, 5.0))
  var triangles = List<Triangle>()
  for i in 0..sides {
    triangles += quad(low[i], low[(i + 1) % sides], high[(i + 1) % sides], high[i])
  }

  for i in 2..sides {
    triangles += [[low[0], low[i], low[i - 1]], [high[0], high[i - 1], high[i]]]
  }

  triangles
}

// The walls from z = 0 to z = 10 on an outline. They face outward if it runs counterclockwise.
pub fn walls(outline: [Point]) -> List<Triangle> {
  up = point(0.0, 0.0, 10.0)
  var triangles = List<Triangle>()
  for at, from in outline {
    to = outline[(at + 1) % outline.size]
    triangles += quad(from, to, to + up, from + up)
  }

  triangles
}

// A cube without its top.
pub fn open_box(low: Point, size: F64) -> List<Triangle> { cube(low, size)[..10] }

// Cuts random triangles in four, by three cracks that each end partway along the next.
pub fn pinwheeled(take triangles: List<Triangle>, edit rng: Rng) -> List<Triangle> {
  for id in 0..triangles.size {
    if rng.chance(0.5) { continue }
    [a, b, c] = triangles[id]
    p = (a * 4.0 + b * 2.0 + c) / 7.0
    q = (b * 4.0 + c * 2.0 + a) / 7.0
    r = (c * 4.0 + a * 2.0 + b) / 7.0
    triangles[id] = [p, q, r]
    triangles += [[a, b, q], [b, c, r], [c, a, p]]
  }

  triangles
}

// Cuts random triangles in two without cutting their neighbors, which leaves T-junctions.
// A share of those can be plugged, by triangles that have no area.
pub fn cracked(
  take triangles: List<Triangle>,
  edit rng: Rng,
  plug_share: F64 = 0.0,
) -> List<Triangle> {
  for id in 0..triangles.size {
    if rng.chance(0.5) { continue }
    side = rng.below(3)
    fraction = F64(1 + rng.below(3)) / 4.0
    is_plugged = plug_share > 0.0 and rng.chance(plug_share)
    cut_in_two(edit triangles, id, side, fraction, is_plugged)
  }

  triangles
}

// Cuts random triangles in two, and plugs each T-junction with a triangle that has no area.
pub fn plugged(take triangles: List<Triangle>, edit rng: Rng) -> List<Triangle> {
  for id in 0..triangles.size {
    if rng.chance(0.5) { continue }
    cut_in_two(edit triangles, id, side: 0, fraction: 0.2 + 0.6 * rng.float(), is_plugged: true)
  }

  triangles
}

// Cuts a triangle from partway along one side to the opposite corner.
fn cut_in_two(edit triangles: List<Triangle>, id: Int, side: Int, fraction: F64, is_plugged: Bool) {
  (a, b, c) = (triangles[id][side], triangles[id][(side + 1) % 3], triangles[id][(side + 2) % 3])
  stop = a.mix(b, fraction)
  triangles[id] = [a, stop, c]
  triangles.push([stop, b, c])
  if is_plugged { triangles.push([a, b, stop]) }
}

pub fn inverted(triangles: [Triangle]) -> List<Triangle> { triangles.map(([a, b, c]) => [a, c, b]) }

// Shuffles the triangles, and the corners of each.
pub fn scrambled(take triangles: List<Triangle>, edit rng: Rng) -> List<Triangle> {
  rng.shuffle(edit triangles)
  for edit triangle in triangles { rng.shuffle(edit triangle) }
  triangles
}

pub fn volume(triangles: [Triangle]) -> F64 {
  math.sum_of(triangles, ([a, b, c]) => a.dot(b.cross(c))) / 6.0
}

pub fn moved(triangles: [Triangle], move: fn(Point) -> Point) -> List<Triangle> {
  triangles.map(([a, b, c]) => [move(a), move(b), move(c)])
}

// Moves each corner separately, by less than `amount`.
pub fn jittered(triangles: [Triangle], amount: F64, edit rng: Rng) -> List<Triangle> {
  moved(triangles, corner => corner + (point(rng.float(), rng.float(), rng.float()) - 0.5) * amount)
}

// Rotates a model at random and rounds it to 32 bits, as an STL file would.
pub fn exported(triangles: [Triangle], edit rng: Rng) -> List<Triangle> {
  x = point(rng.normal(), rng.normal(), rng.normal()).normalize_or_zero()
  y = x.cross(point(rng.normal(), rng.normal(), rng.normal())).normalize_or_zero()
  moved(triangles, p => (x * p.x + y * p.y + x.cross(y) * p.z).to_f32().to_f64())
}

// Bends space by less than `amount`. Corners that matched still do, but cracks gain some width.
pub fn bent(triangles: [Triangle], amount: F64) -> List<Triangle> {
  moved(triangles, p => p + point(p.y, p.z, p.x).map(t => (5.0 * t).sin()) * (amount / 2.0))
}
