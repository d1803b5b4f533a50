// Borders that touch at vertices can be divided into loops in many ways. This finds the way whose
// loops are the holes.

import graph { UnionFind }
import ./defects { Border }
import ./fans
import ./sides { Side }
import ./surface { Surface }

// Returns borders that have the same edges as the given ones.
pub fn regroup(borders: [Border], surface: Surface) -> List<Border> {
  var groups = UnionFind(), first_at = Map<Size, Size>()
  for id, border in borders {
    for vertex in border.vertices { _ = groups.union(id, first_at.get_or_insert(vertex, id)) }
  }

  var found = List<Border>()
  labels = groups.labels(borders.size)
  for _, ids in List<Size>.filled_by(borders.size, id => id).group_by(id => labels[id]) {
    if ids is [only] {
      found.push(borders[only])
    } else {
      found += retrace(ids.flat_map(id => defects.sides_along(borders[id], surface.edges)), surface)
    }
  }

  found
}

// The holes are usually the gaps between the fans at each vertex. But bowls whose rims touch have
// gaps between them too, and there it's each rim that's a hole.
fn retrace(sides: [Side], surface: Surface) -> List<Border> {
  var sides_at = Map<Size, List<Side>>()
  for side in sides {
    for end in [side.from, side.to] { sides_at.get_or_insert(end, []).push(side) }
  }

  var across = Turns {}, around = Turns {}
  for vertex, meeting in sides_at {
    pairings = fans.pair(vertex, meeting, surface)
    across.add(vertex, pairings.across_gaps)
    around.add(vertex, pairings.around_fans)
  }

  (gaps, rims) = (across.borders(sides), around.borders(sides))
  are_bowls = rims.size >= gaps.size
    and breadth(rims, surface) < breadth(gaps, surface)
    and not rims.any(rim => rim.is_loop and surface.is_flat_rim(rim, surface.contour_of(rim)))

  // Holes that touch may want the same new edge, and the smaller has fewer others to choose from.
  (if are_bowls { rims } else { gaps }).sorted_by(border => border.vertices.size)
}

// Returns the square root of the area within some borders.
fn breadth(borders: [Border], surface: Surface) -> F64 {
  var total = 0.0
  for border in borders { total = total.hypot(surface.contour_of(border).breadth) }
  total
}

// The vertex that a walk goes to next, by the last two that it was at.
type Turns { next: Map<(Size, Size), Size> = Map() }

fn Turns.add(edit self, vertex: Size, pairs: [(Size, Size)]) {
  for (one, other) in pairs {
    @next[(one, vertex)] = other
    @next[(other, vertex)] = one
  }
}

fn Turns.borders(self, sides: [Side]) -> List<Border> {
  steps = sides.map(side => (side.from, side.to))
  backward = sides.map(side => (side.to, side.from))

  // A walk that has ends is started from one. Once those are gone, only loops are left.
  first_steps = (steps + backward).filter(((from, to)) => not @next.has((to, from)))
  var found = List<Border>(), unwalked = Set.of(steps)
  for (start, second) in first_steps + steps {
    var walk: List<Size> = [start], is_forward = List<Bool>(), from = start, to = second
    loop {
      is_along = unwalked.swap_remove((from, to))
      if not (is_along or unwalked.swap_remove((to, from))) { break }
      walk.push(to)
      is_forward.push(is_along)
      (from, to) = (to, @next.get((from, to)) else break)
    }

    found += defects.borders_along(walk, is_forward)
  }

  found
}
