// Points, boxes and distances that work for coordinates of any size.

import vectors { Vec3 }

pub type Point = Vec3<F64>

// A triangle's outward side is the one from which its corners run counterclockwise.
pub type Triangle = [Point; 3]

// A bound on the rounding error in a measurement, as a share of the coordinates that it's made
// from. An offset or a height takes a dozen or so steps, each of which can lose half an epsilon of
// a value that's a few times a coordinate. 64 is a round number that covers that, and isn't a tight
// bound.
pub const relative_rounding_error = 64.0 * F64.epsilon()

// Returns the power of two that brings the vector's largest component near 1. Dividing by it loses
// no precision, and keeps products of components from overflowing or vanishing.
pub fn scale_of(vector: Point) -> F64 {
  power = F64.from_bits(vector.max_abs_component().bits() & 0x7ff0_0000_0000_0000)
  power.clamp(F64.smallest_normal(), F64.max_value())
}

// Unlike Vec3.length, this isn't 0 for a tiny vector, or infinite for a merely huge one.
pub fn length(vector: Point) -> F64 {
  squared = vector.length_squared()
  if 1e-280 < squared < 1e280 { return squared.sqrt() }
  scale = scale_of(vector)
  (vector / scale).length() * scale
}

pub fn distance(a: Point, b: Point) -> F64 { length(a - b) }

// Returns a bound on the rounding error along each axis, for coordinates of up to these sizes.
pub fn rounding_errors(sizes: Point) -> Point {
  sizes.map(size => relative_rounding_error * max(size, F64.smallest_normal()))
}

pub fn point_within(triangle: Triangle) -> Point {
  [a, b, c] = triangle
  a * 0.5 + b * 0.25 + c * 0.25
}

pub fn longest_side(triangle: Triangle) -> F64 {
  [a, b, c] = triangle
  max(distance(a, b), max(distance(b, c), distance(c, a)))
}

// Halving comes first, so that the sides can't overflow. If their products do, this is infinite or
// NaN.
pub fn area(triangle: Triangle) -> F64 {
  [a, b, c] = triangle
  2.0 * length((b * 0.5 - a * 0.5).cross(c * 0.5 - a * 0.5))
}

// Returns the part of a convex outline where `height`, which has to be linear, is at least 0.
pub fn clipped(outline: [Point], height: fn(Point) -> F64) -> List<Point> {
  var kept = List<Point>()
  for at, from in outline {
    to = outline[(at + 1) % outline.size]
    (start, end) = (height(from), height(to))
    if start >= 0.0 { kept.push(from) }
    if (start >= 0.0) != (end >= 0.0) { kept.push(from.mix(to, start / (start - end))) }
  }

  kept
}

// Whether a vertex exists, and is no farther than `reach` from a corner.
pub spec fn is_within(corner: Point, vertex: Point?, reach: F64) -> Bool {
  vertex is some(place) and distance(corner, place) <= reach
}

// A box whose sides are parallel to the axes.
pub data Bounds { low: Point, high: Point }

pub fn Bounds.at(point: Point) -> Bounds { Bounds { low: point, high: point } }

// There has to be at least one point.
pub fn Bounds.around(points: [Point]) -> Bounds {
  var bounds = Bounds.at(points[0])
  for point in points { bounds.include(point) }
  bounds
}

pub fn Bounds.include(edit self, point: Point) {
  @low = @low.min(point)
  @high = @high.max(point)
}

// Halving comes first in these two, so that they can't overflow.
pub fn Bounds.center(self) -> Point { @low * 0.5 + @high * 0.5 }
pub fn Bounds.half_size(self) -> Point { @high * 0.5 - @low * 0.5 }

// Whether the two boxes are at most `reach` apart along every axis.
pub fn Bounds.is_near(self, other: Bounds, reach: F64) -> Bool {
  gap = (@low - other.high).max(other.low - @high)
  gap.x <= reach and gap.y <= reach and gap.z <= reach
}

// Moves each side out by `reach`, and by the rounding error along its axis.
pub fn Bounds.grown(self, reach: F64) -> Bounds {
  margin = rounding_errors(@high.max(-@low)).map(error => reach + error)
  Bounds { low: @low - margin, high: @high + margin }
}

pub fn Bounds.holds(self, other: Bounds) -> Bool {
  @low.min(other.low) == @low and @high.max(other.high) == @high
}
