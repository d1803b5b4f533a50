// Pairs the open sides at each vertex where borders touch. The faces there form fans, each of which
// runs from one open side to another, and the holes are the gaps between the fans.

import math { pi, tau }
import ../space/geometry { Point, scale_of }
import ../topology/facings { Facing, Facings }
import ../topology/sides { Side }
import ./surface { Surface }

// A side is only tried with this many of the next ones around the vertex, since the tip of a cone
// can have thousands.
const max_partners = 8

// A border's way through a vertex, which it can take in either direction.
pub data Turn { from: Size, vertex: Size, to: Size }

// Two ways to pair the sides. One is left over at a vertex that has an odd number.
pub data Pairings { across_gaps: List<Turn>, around_fans: List<Turn> }

// An open side, as it's seen from one of its vertices.
type Spoke {
  vertex: Size,
  tip: Size,
  // The facing from which the side runs toward the tip.
  facing: Facing,
  // Both have a length of 1. `outward` is in the face's plane, and points from the side to the gap.
  along: Point,
  outward: Point,
}

// Two spokes that may have a hole between them, by their positions in one hub. A hub is a list of
// spokes at one vertex.
type FanGap { hub: Size, one: Size, other: Size, detour: F64 }

pub fn pair(sides: [Side], surface: Surface) -> Pairings {
  var sides_at = Map<Size, List<Side>>()
  for side in sides {
    for end in [side.from, side.to] { sides_at.get_or_insert(end, []).push(side) }
  }

  var settled = List<Turn>(), fans = List<Turn>(), hubs = List<List<Spoke>>()
  for vertex, meeting in sides_at {
    if meeting is [one, other] {
      settled.push(Turn { from: tip_of(one, vertex), vertex, to: tip_of(other, vertex) })
      continue
    }

    var fanned = List<Spoke>(), loose = List<Spoke>()
    for side in meeting {
      spoke = Spoke(side, vertex, surface)
      to = end_of_fan(side, vertex, surface) else {
        loose.push(spoke)
        continue
      }

      // A one-sided piece keeps its border to itself, so that it spoils no hole that it touches.
      if surface.is_one_sided(side) {
        settled.push(Turn { from: spoke.tip, vertex, to })
      } else {
        fans.push(Turn { from: spoke.tip, vertex, to })
        fanned.push(spoke)
      }
    }

    hubs += [sorted_around(fanned), sorted_around(loose)]
  }

  Pairings { across_gaps: settled + smoothest(hubs, fans), around_fans: settled + fans }
}

fn tip_of(side: Side, vertex: Size) -> Size {
  if side.from == vertex { side.to } else { side.from }
}

// Goes round the vertex within one piece, and returns the tip of the next open side. It's none if
// the piece stops at an overshared edge, as a fin does.
fn end_of_fan(start: Side, vertex: Size, surface: Surface) -> Size? {
  var side = start
  loop {
    corner = (side.corner + if side.from == vertex { 2 } else { 1 }) % 3
    sides = surface.edges.sides_of(surface.edges.around(side.face)[corner])
    if sides is [open] { return tip_of(open, vertex) }
    others = sides.filter(
      other => other.face != side.face and surface.piece_of(other) == surface.piece_of(side)
    )
    [next] = others else return none
    side = next
  }
}

fn Spoke.new(side: Side, vertex: Size, surface: Surface) -> Spoke {
  (tip, points) = (tip_of(side, vertex), surface.mesh.vertices[..])
  along = unit(points[tip] - points[vertex])
  outward = unit(along.cross(along.cross(unit(side.far_corner(surface.mesh) - points[vertex]))))
  Spoke { vertex, tip, facing: surface.facing(side, vertex), along, outward }
}

fn unit(vector: Point) -> Point { (vector / scale_of(vector)).normalize_or_zero() }

// Pairs each hub's spokes, so that its fans and gaps form one ring. The likeliest gaps of all come
// first, and settle how the pieces wind. That decides the others, as at a knife edge, where the
// smoothest way on is often a twist.
fn smoothest(take hubs: List<List<Spoke>>, fans: [Turn]) -> List<Turn> {
  // At each vertex, the tip at one end of a chain of fans and gaps leads to the tip at its other.
  var chains = Map.of(fans, fan => ((fan.vertex, fan.from), fan.to))
  var free = hubs.map(hub => Set.of(hub.map(spoke => spoke.tip)))
  var turns = List<Turn>(), facings = Facings(), may_twist = false
  while hubs.any(hub => hub.size >= 2) {
    for gap in likely_gaps(hubs) {
      (one, other) = (hubs[gap.hub][gap.one], hubs[gap.hub][gap.other])
      edit tips = free[gap.hub]
      if not (tips.has(one.tip) and tips.has(other.tip)) { continue }
      vertex = one.vertex
      if chains.get((vertex, one.tip)) == other.tip and tips.size > 2 { continue }

      joined = [one.facing, other.facing.opposite()]
      if facings.can_join(joined) { facings.join(joined) } else if not may_twist { continue }
      turns.push(Turn { from: one.tip, vertex, to: other.tip })
      for tip in [one.tip, other.tip] { _ = tips.swap_remove(tip) }
      if chains.get((vertex, one.tip)) is some(start)
          and chains.get((vertex, other.tip)) is some(end) {
        chains[(vertex, start)] = end
        chains[(vertex, end)] = start
      }
    }

    for id, tips in free { hubs[id].retain(spoke => tips.has(spoke.tip)) }
    may_twist = true
  }

  turns
}

// Puts spokes that lie on a plane or a cone in their order around it.
fn sorted_around(spokes: [Spoke]) -> List<Spoke> {
  var center = Point.zero()
  for spoke in spokes { center += spoke.along / F64(spokes.size) }
  offsets = spokes.map(spoke => spoke.along - center)
  x = unit(offsets.max_by(offset => offset.length()) else return [])
  y = unit(
    offsets.map(offset => offset - x * x.dot(offset)).max_by(rest => rest.length()) else return []
  )
  spokes.sorted_by(spoke => (spoke.along - center).dot(y).atan2((spoke.along - center).dot(x)))
}

// Returns the gaps that are worth trying, with the likeliest first.
fn likely_gaps(hubs: [List<Spoke>]) -> List<FanGap> {
  var gaps = List<FanGap>()
  for hub, spokes in hubs {
    for one, spoke in spokes {
      for step in 1..=min(max_partners, spokes.size / 2) {
        other = (one + step) % spokes.size
        gaps.push(FanGap { hub, one, other, detour: detour(spoke, spokes[other]) })
      }
    }
  }

  gaps.sort_by(gap => gap.detour)
  gaps
}

// Returns the angle that a patch would span between two spokes, plus its bend at each of them.
fn detour(one: Spoke, other: Spoke) -> F64 {
  span = angle(one.along, other.along)

  // Spokes that are nearly opposite don't say which plane the patch would be in.
  if span > 0.9 * pi { return pi + angle(one.outward, other.outward) }
  normal = one.along.cross(other.along)
  bend =
    angle(one.outward, normal.cross(one.along)) + angle(other.outward, other.along.cross(normal))

  // The patch can also go the long way round.
  min(span + bend, (tau - span) + (tau - bend))
}

fn angle(a: Point, b: Point) -> F64 { a.cross(b).length().atan2(a.dot(b)) }
