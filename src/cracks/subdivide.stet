// Divides a face whose sides have gained vertices. It adds no vertices of its own.

import ../space/geometry { Point }
import ../space/segment { Segment }
import ../topology/mesh { Face }
import ../topology/walks { Pair, flow, flow_along, flow_of_steps, flow_of_strands }

part proofs/subdivide

// `stops` has the new vertices along the side that leaves each corner, in order. The parts wind as
// the face does, and their outline is the face's, by way of the stops.
//
// Where the face is thin, one vertex can be on two sides, or a corner on the opposite side. The
// outline is pinched shut there, and a stretch that only goes out and back gets no parts.
pub fn subdivide(face: Face, stops: [List<Size>; 3], vertices: [Point]) -> List<Face> {
  claim tiles(result, outline_of(face, stops))

  var ids = List<Size>(), side_of = List<Size>()
  for side in 0..3 {
    ids.push(face[side])
    ids.extend(stops[side])
    side_of.grow_to(ids.size, side)
  }

  ids.push(face[0])
  prove ids == outline_of(face, stops)
  Outline { ids, vertices }.parts(side_of)
}

// A closed walk through some of the vertices. A chain or a ring is a list of positions in `ids`.
type Outline { ids: [Size], vertices: [Point] }

fn Outline.point(self, at: Size) -> Point { @vertices[@ids[at]] }

fn Outline.parts(self, side_of: [Size]) -> List<Face> {
  proved require @ids.last() == @ids.first()
  claim tiles(result, @ids)

  var parts = List<Face>()
  loops = walks.untangle(@ids)
  for done, steps in loops {
    invariant every edge: Pair {
      flow_round(parts, edge) == flow_of_strands(loops[..done], @ids, edge)
    }

    if steps.size < 3 {
      prove every edge: Pair { flow_of_steps(steps, @ids, edge) == 0 }

      continue
    }

    ring = steps + [steps[0]]
    (b, c) = other_corners(steps.map(step => side_of[step]))
    @fill(ring[..b + 1], ring[b..c + 1], ring[c..], edit parts)
    prove every edge: Pair {
      flow_of_ring(ring[..b + 1], ring[b..c + 1], ring[c..], @ids, edge)
        == flow_of_steps(steps, @ids, edge)
    } by {
      ring_has_its_steps_flow(steps, @ids, edge)
      halves_add_up(ring, c, @ids, edge)
      halves_add_up(ring[..c + 1], b, @ids, edge)
    }
  }

  parts
}

// Returns the positions of a ring's second and third corners, given the side that each step is on.
// A ring between two pinches is on only two sides, so any other vertex serves as a corner.
fn other_corners(sides: [Size]) -> (Size, Size) {
  b = sides.count(side => side == sides[0])
  c = sides.count(side => side != sides[sides.size - 1])
  if b < c { (b, c) } else if b > 1 { (b / 2, b) } else { (b, (b + sides.size) / 2) }
}

// Fills the triangle whose sides are the chains ab, bc and ca, each of which includes both ends.
// A cut always joins a side to the opposite corner, so no part has three vertices on one side.
fn Outline.fill(self, ab: [Size], bc: [Size], ca: [Size], edit parts: List<Face>) {
  require ab.size >= 2, bc.size >= 2, ca.size >= 2
  claim if is_ring(ab, bc, ca) { is_filled(ab, bc, ca, @ids, old parts, parts) }

  if ab.size == 2 and bc.size == 2 and ca.size == 2 {
    parts.push([@ids[ab[0]], @ids[bc[0]], @ids[ca[0]]])
    return
  }

  from_ab = @clearance(ab, bc, ca)
  from_bc = @clearance(bc, ca, ab)
  from_ca = @clearance(ca, ab, bc)
  if is_at_least(from_ab, from_bc) and is_at_least(from_ab, from_ca) {
    // allow(may-not-terminate): each cut halves a chain, so the depth is logarithmic.
    @cut(ab, bc, ca, edit parts)
  } else if is_at_least(from_bc, from_ca) {
    @cut(bc, ca, ab, edit parts)
  } else {
    @cut(ca, ab, bc, edit parts)
  }
}

// Cuts from the middle of ab to c.
fn Outline.cut(self, ab: [Size], bc: [Size], ca: [Size], edit parts: List<Face>) {
  require ab.size > 2
  claim if is_ring(ab, bc, ca) { is_filled(ab, bc, ca, @ids, old parts, parts) }

  middle = ab.size / 2
  prove if is_ring(ab, bc, ca) { is_ring(ab[..middle + 1], [ab[middle], ca[0]], ca) }
  prove if is_ring(ab, bc, ca) { is_ring(ab[middle..], bc, [ca[0], ab[middle]]) }
  prove every edge: Pair {
    flow_of_chain(ab, @ids, edge)
      == flow_of_chain(ab[..middle + 1], @ids, edge) + flow_of_chain(ab[middle..], @ids, edge)
  }

  @fill(ab[..middle + 1], [ab[middle], ca[0]], ca, edit parts)
  @fill(ab[middle..], bc, [ca[0], ab[middle]], edit parts)
}

// Returns how near that cut would pass to another vertex, or none if ab has no stop. A cut that
// grazes a vertex leaves a part so thin that a slightly misplaced stop would fold it over.
fn Outline.clearance(self, ab: [Size], bc: [Size], ca: [Size]) -> F64? {
  if ab.size == 2 { return none }
  middle = ab.size / 2
  line = Segment(@point(ab[middle]), @point(ca[0]))
  before = min(line.offset(@point(ab[middle - 1])), line.offset(@point(ca[1])))
  after = min(line.offset(@point(ab[middle + 1])), line.offset(@point(bc[bc.size - 2])))
  min(before, after)
}

// Whether the first cut exists, and the second is no better.
fn is_at_least(first: F64?, second: F64?) -> Bool {
  first is some(one) and not (second is some(other) and other > one)
}

// The walk round a face by way of its stops, and back to its first corner.
pub spec fn outline_of(face: Face, stops: [List<Size>; 3]) -> [Size] {
  [face[0]] + stops[0] + [face[1]] + stops[1] + [face[2]] + stops[2] + [face[0]]
}

// Whether each part winds as the outline does, and the parts' sides cancel out to leave just the
// outline. So there can only be no parts if it comes back along every edge that it goes out by.
pub spec fn tiles(parts: [Face], outline: [Size]) -> Bool {
  all_follow(parts, outline)
    and every edge: Pair { flow_round(parts, edge) == flow_along(outline, edge) }
}

spec fn all_follow(parts: [Face], outline: [Size]) -> Bool {
  every part in parts { follows(part, outline) }
}

// Whether going round the outline meets a part's three corners in their own order.
spec fn follows(part: Face, outline: [Size]) -> Bool {
  any i, a in outline {
    any j, b in outline {
      any k, c in outline { part == [a, b, c] and is_cyclic(i, j, k) }
    }
  }
}

spec fn is_cyclic(i: Int, j: Int, k: Int) -> Bool { i < j < k or j < k < i or k < i < j }

spec fn flow_round(parts: [Face], edge: Pair) -> Int {
  parts.sum(
    part => flow(part[0], part[1], edge)
      + flow(part[1], part[2], edge)
      + flow(part[2], part[0], edge)
  )
}
