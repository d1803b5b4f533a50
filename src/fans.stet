// Pairs the open sides at a vertex where borders touch. The faces there form fans, each of which
// runs from one open side to another, and the holes are the gaps between the fans.

import math { pi, tau }
import ./geometry { Point, scale_of }
import ./sides { Side }
import ./surface { Surface }

// A side is only tried with this many of the next ones around the vertex, since the tip of a cone
// can have thousands.
const max_partners = 8

// Two ways to pair the sides, each by their far vertices. One side is left over if there's an odd
// number.
pub data Pairings { across_gaps: List<(Size, Size)>, around_fans: List<(Size, Size)> }

// An open side, as it's seen from the vertex.
type Spoke {
  side: Side,
  tip: Size,
  // Both have a length of 1. `outward` is in the face's plane, and points from the side to the gap.
  along: Point,
  outward: Point,
}

pub fn pair(vertex: Size, sides: [Side], surface: Surface) -> Pairings {
  if sides is [one, other] {
    only = (tip_of(one, vertex), tip_of(other, vertex))
    return Pairings { across_gaps: [only], around_fans: [only] }
  }

  var settled = List<(Size, Size)>(), fans = List<(Size, Size)>()
  var fanned = List<Spoke>(), loose = List<Spoke>()
  for side in sides {
    spoke = Spoke(side, vertex, surface)
    end = end_of_fan(side, vertex, surface) else {
      loose.push(spoke)
      continue
    }

    // A one-sided piece keeps its border to itself, so that it spoils no hole that it touches.
    if surface.is_one_sided(side) {
      if spoke.tip < end { settled.push((spoke.tip, end)) }
    } else {
      if spoke.tip < end { fans.push((spoke.tip, end)) }
      fanned.push(spoke)
    }
  }

  settled += smoothest(loose, [], surface)
  Pairings { across_gaps: settled + smoothest(fanned, fans, surface), around_fans: settled + fans }
}

fn tip_of(side: Side, vertex: Size) -> Size {
  if side.from == vertex { side.to } else { side.from }
}

// Goes round the vertex within one piece, and returns the tip of the next open side. It's none if
// the piece stops at an overshared edge, as a fin does.
fn end_of_fan(start: Side, vertex: Size, surface: Surface) -> Size? {
  var side = start
  loop {
    corner = (side.corner + if side.from == vertex { 2 } else { 1 }) % 3
    sides = surface.edges.sides_of(surface.edges.around(side.face)[corner])
    if sides is [open] { return tip_of(open, vertex) }
    others = sides.filter(
      other => other.face != side.face and surface.piece_of(other) == surface.piece_of(side)
    )
    [next] = others else return none
    side = next
  }
}

fn Spoke.new(side: Side, vertex: Size, surface: Surface) -> Spoke {
  (tip, points) = (tip_of(side, vertex), surface.mesh.vertices[..])
  third = surface.mesh.faces[side.face][(side.corner + 2) % 3]
  along = unit(points[tip] - points[vertex])
  outward = unit(along.cross(along.cross(unit(points[third] - points[vertex]))))
  Spoke { side, tip, along, outward }
}

fn unit(vector: Point) -> Point { (vector / scale_of(vector)).normalize_or_zero() }

// Pairs the spokes, with the likeliest gaps first, so that the fans and the gaps form one ring.
fn smoothest(
  take spokes: List<Spoke>,
  fans: [(Size, Size)],
  surface: Surface,
) -> List<(Size, Size)> {
  // Each end of a chain of fans and gaps leads to its other end.
  var chains = Map.of_pairs(fans + fans.map(((one, other)) => (other, one)))
  var pairs = List<(Size, Size)>(), free = Set.of(spokes.map(spoke => spoke.tip))
  sort_around(edit spokes)
  while spokes.size >= 2 {
    for (one, other) in likely_gaps(spokes, surface) {
      if not (free.has(one) and free.has(other)) { continue }
      if chains.get(one) is some(start) and chains.get(other) is some(end) {
        if start == other and free.size > 2 { continue }
        chains[start] = end
        chains[end] = start
      }

      pairs.push((one, other))
      for tip in [one, other] { _ = free.swap_remove(tip) }
    }

    spokes.retain(spoke => free.has(spoke.tip))
  }

  pairs
}

// Puts spokes that lie on a plane or a cone in their order around it.
fn sort_around(edit spokes: [Spoke]) {
  var center = Point.zero()
  for spoke in spokes { center += spoke.along / F64(spokes.size) }
  offsets = spokes.map(spoke => spoke.along - center)
  x = unit(offsets.max_by(offset => offset.length()) else return)
  y = unit(
    offsets.map(offset => offset - x * x.dot(offset)).max_by(rest => rest.length()) else return
  )
  spokes.sort_by(spoke => (spoke.along - center).dot(y).atan2((spoke.along - center).dot(x)))
}

// Returns pairs of tips, with the likeliest first. One that would twist a piece comes last.
fn likely_gaps(spokes: [Spoke], surface: Surface) -> List<(Size, Size)> {
  var gaps = List<(Bool, F64, Size, Size)>()
  for at, one in spokes {
    for step in 1..=min(max_partners, spokes.size / 2) {
      other = spokes[(at + step) % spokes.size]
      is_twisted = surface.piece_of(one.side) == surface.piece_of(other.side)
        and (one.side.to == one.tip) == (other.side.to == other.tip)
      gaps.push((is_twisted, detour(one, other), one.tip, other.tip))
    }
  }

  gaps.sorted_by(gap => (gap.0, gap.1)).map(gap => (gap.2, gap.3))
}

// Returns the angle that a patch would span between two spokes, plus its bend at each of them.
fn detour(one: Spoke, other: Spoke) -> F64 {
  span = angle(one.along, other.along)

  // Spokes that are nearly opposite don't say which plane the patch would be in.
  if span > 0.9 * pi { return pi + angle(one.outward, other.outward) }
  normal = one.along.cross(other.along)
  bend =
    angle(one.outward, normal.cross(one.along)) + angle(other.outward, other.along.cross(normal))

  // The patch can also go the long way round.
  min(span + bend, (tau - span) + (tau - bend))
}

fn angle(a: Point, b: Point) -> F64 { a.cross(b).length().atan2(a.dot(b)) }
