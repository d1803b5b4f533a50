// Where a point lies in relation to an edge.

import ./geometry { Point, length, scale_of }

// `direction` is scaled by a power of two, and not to a length of 1. That way a point that's
// exactly on the line has an offset of exactly 0, which matters if the welding distance is 0.
pub type Segment { from: Point, to: Point, direction: Point, direction_length: F64 }

// The ends have to differ.
pub fn Segment.new(from: Point, to: Point) -> Segment {
  direction = (to - from) / scale_of(to - from)
  Segment { from, to, direction, direction_length: direction.length() }
}

// Returns a point's distance from the line through both ends.
pub fn Segment.offset(self, point: Point) -> F64 {
  length((point - @from).cross(@direction)) / @direction_length
}
