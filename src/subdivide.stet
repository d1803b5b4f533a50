// Divides a face whose sides have gained vertices. It adds no vertices of its own.

import ./geometry { Point }
import ./mesh { Face }
import ./segment { Segment }
import ./walks

// `stops` has the new vertices along the side that leaves each corner, in order. The parts wind as
// the face does, and their outline is the face's, by way of the stops.
//
// Where the face is thin, one vertex can be on two sides, or a corner on the opposite side. The
// outline is pinched shut there, and a stretch that only goes out and back gets no parts.
pub fn subdivide(face: Face, stops: [List<Size>; 3], vertices: [Point]) -> List<Face> {
  var outline = List<Size>(), side_of = List<Size>()
  for side in 0..3 {
    outline.push(face[side])
    outline.extend(stops[side])
    side_of.grow_to(outline.size, side)
  }

  outline.push(face[0])
  var parts = List<Face>()
  for steps in walks.untangle(outline) {
    if steps.size < 3 { continue }
    ring = steps.map(step => outline[step]) + [outline[steps[0]]]
    (b, c) = other_corners(steps.map(step => side_of[step]))
    fill(ring[..b + 1], ring[b..c + 1], ring[c..], vertices, edit parts)
  }

  parts
}

// Returns the positions of a ring's second and third corners, given the side that each step is on.
// A ring between two pinches is on only two sides, so any other vertex serves as a corner.
fn other_corners(sides: [Size]) -> (Size, Size) {
  b = sides.count(side => side == sides[0])
  c = sides.count(side => side != sides[sides.size - 1])
  if b < c { (b, c) } else if b > 1 { (b / 2, b) } else { (b, (b + sides.size) / 2) }
}

// Fills the triangle whose sides are the chains ab, bc and ca, each of which includes both ends.
// A cut always joins a side to the opposite corner, so no part has three vertices on one side.
fn fill(ab: [Size], bc: [Size], ca: [Size], vertices: [Point], edit parts: List<Face>) {
  if ab.size == 2 and bc.size == 2 and ca.size == 2 {
    parts.push([ab[0], bc[0], ca[0]])
    return
  }

  from_ab = clearance(ab, bc, ca, vertices)
  from_bc = clearance(bc, ca, ab, vertices)
  from_ca = clearance(ca, ab, bc, vertices)
  if is_at_least(from_ab, from_bc) and is_at_least(from_ab, from_ca) {
    // allow(may-not-terminate): each cut halves a chain, so the depth is logarithmic.
    cut(ab, bc, ca, vertices, edit parts)
  } else if is_at_least(from_bc, from_ca) {
    cut(bc, ca, ab, vertices, edit parts)
  } else {
    cut(ca, ab, bc, vertices, edit parts)
  }
}

// Cuts from the middle of ab to c.
fn cut(ab: [Size], bc: [Size], ca: [Size], vertices: [Point], edit parts: List<Face>) {
  middle = ab.size / 2
  fill(ab[..middle + 1], [ab[middle], ca[0]], ca, vertices, edit parts)
  fill(ab[middle..], bc, [ca[0], ab[middle]], vertices, edit parts)
}

// Returns how near that cut would pass to another vertex, or none if ab has no stop. A cut that
// grazes a vertex leaves a part so thin that a slightly misplaced stop would fold it over.
fn clearance(ab: [Size], bc: [Size], ca: [Size], vertices: [Point]) -> F64? {
  if ab.size == 2 { return none }
  middle = ab.size / 2
  line = Segment(vertices[ab[middle]], vertices[ca[0]])
  before = min(line.offset(vertices[ab[middle - 1]]), line.offset(vertices[ca[1]]))
  after = min(line.offset(vertices[ab[middle + 1]]), line.offset(vertices[bc[bc.size - 2]]))
  min(before, after)
}

// Whether the first cut exists, and the second is no better.
fn is_at_least(first: F64?, second: F64?) -> Bool {
  first is some(one) and not (second is some(other) and other > one)
}
