// Where a point lies in relation to an edge.

import math { pi, tau }
import ./geometry { Bounds, Point, Triangle, distance, length, rounding_errors, scale_of }

// `direction` is scaled by a power of two, and not to a length of 1. That way a point that's
// exactly on the line has an offset of exactly 0, which matters if the welding distance is 0.
//
// Points are measured from `base`, the end with the smaller coordinates. The other may be so far
// off that subtracting it would round them all to the same place.
pub type Segment { from: Point, to: Point, base: Point, direction: Point, direction_length: F64 }

// The ends have to differ.
pub fn Segment.new(from: Point, to: Point) -> Segment {
  direction = (to - from) / scale_of(to - from)
  base = if from.max_abs_component() <= to.max_abs_component() { from } else { to }
  Segment { from, to, base, direction, direction_length: direction.length() }
}

// Returns a strip that covers a triangle, or none if it's only a point. For a thin, slanting
// triangle, it's far smaller than a box.
pub fn strip_around(triangle: Triangle) -> (Segment, F64)? {
  [a, b, c] = triangle
  sides = [(a, b, c), (b, c, a), (c, a, b)]
  (from, to, opposite) =
    sides.max_by(side => length(side.1 - side.0)) else panic("there are three sides")
  if from == to { return none }
  spine = Segment(from, to)
  (spine, spine.offset(opposite) + spine.rounding_error(opposite))
}

// Returns a point's distance from the line through both ends.
pub fn Segment.offset(self, point: Point) -> F64 {
  length((point - @base).cross(@direction)) / @direction_length
}

// Returns a number that grows as a point moves toward `to`.
pub fn Segment.progress(self, point: Point) -> F64 { (point - @base).dot(@direction) }

// Whether a point lands partway along the segment.
pub fn Segment.passes_by(self, point: Point, reach: F64) -> Bool {
  @offset(point) <= reach
    and (point - @from).dot(@direction) > 0.0
    and (point - @to).dot(@direction) < 0.0
}

// Whether splitting at a point gives two halves that are each shorter than the whole. One isn't if
// the point is off to the side, near an end.
pub fn Segment.is_shortened_by(self, point: Point) -> Bool {
  max(distance(point, @from), distance(point, @to)) < distance(@from, @to)
}

// Takes two faces that hinge on the line, each by its far corner. Returns the angle between them.
pub fn Segment.angle(self, one: Point, other: Point) -> F64 {
  (p, q) = (@normal(one), @normal(other))
  p.cross(q).length().atan2(p.dot(q))
}

// Returns how far the first of two such faces has to turn to reach the other, from 0 to a full
// turn. It turns counterclockwise, as seen from `to`.
pub fn Segment.turn(self, one: Point, other: Point) -> F64 {
  (p, q) = (@normal(one), @normal(other))
  angle = (p.cross(q).dot(@direction) / @direction_length).atan2(p.dot(q))
  if angle < 0.0 { angle + tau } else { angle }
}

// Returns a normal of such a face, whose length is near 1.
fn Segment.normal(self, far: Point) -> Point {
  normal = (far - @base).cross(@direction)
  normal / scale_of(normal)
}

// Returns how far the narrower of two such faces gets from the other, or 0 if it lies flat on it.
pub fn Segment.spread(self, one: Point, other: Point) -> F64 {
  min(@offset(one), @offset(other)) * min(@angle(one, other), pi / 2.0).sin()
}

// Returns a bound on the rounding error in a point's offset.
pub fn Segment.rounding_error(self, point: Point) -> F64 {
  rounding_errors(@base.abs().max(point.abs())).max_abs_component()
}

// This is true of every box that has a point that lands, and false of most others.
pub fn Segment.may_reach(self, box: Bounds, reach: F64) -> Bool {
  // Each axis has its own margin, or one huge coordinate would bring all its neighbors within
  // reach.
  sizes = @base.abs().max(box.high.max(-box.low)).map(size => max(size, reach))
  margin = rounding_errors(sizes).map(error => reach + error)
  (low, high) = (box.low.max(@from.min(@to) - margin), box.high.min(@from.max(@to) + margin))
  if low.x > high.x or low.y > high.y or low.z > high.z { return false }

  // A long diagonal's own box is mostly empty, so look along each axis for a gap between the two.
  overlap = Bounds { low, high }
  half = overlap.half_size() + margin
  (gap, slope) = ((overlap.center() - @base).cross(@direction).abs(), @direction.abs())
  not (gap.x > half.y * slope.z + half.z * slope.y
    or gap.y > half.z * slope.x + half.x * slope.z
    or gap.z > half.x * slope.y + half.y * slope.x)
}
