// Borders that touch at vertices can be divided into loops in many ways. This finds the way whose
// loops are the holes.

import graph { UnionFind }
import ../reporting/defects { Border }
import ../topology/sides { Side }
import ./fans { Turn }
import ./surface { Surface }

// Returns borders that have the same edges as the given ones.
pub fn regroup(borders: [Border], surface: Surface) -> List<Border> {
  var groups = UnionFind(), first_at = Map<Size, Size>()
  for id, border in borders {
    for vertex in border.vertices { _ = groups.union(id, first_at.get_or_insert(vertex, id)) }
  }

  var found = List<Border>()
  labels = groups.labels(borders.size)
  for _, ids in List<Size>.filled_by(borders.size, id => id).group_by(id => labels[id]) {
    if ids is [only] {
      found.push(borders[only])
    } else {
      found += retrace(ids.flat_map(id => defects.sides_along(borders[id], surface.edges)), surface)
    }
  }

  found
}

// The holes are usually the gaps between the fans at each vertex. But bowls whose rims touch have
// gaps between them too, and there it's each rim that's a hole.
fn retrace(sides: [Side], surface: Surface) -> List<Border> {
  pairings = fans.pair(sides, surface)
  (gaps, rims) = (follow(pairings.across_gaps, sides), follow(pairings.around_fans, sides))
  are_bowls = rims.size >= gaps.size
    and breadth(rims, surface) < breadth(gaps, surface)
    and not rims.any(rim => rim.is_loop and surface.is_flat_rim(rim, surface.contour_of(rim)))

  // Holes that touch may want the same new edge, and the smaller has fewer others to choose from.
  (if are_bowls { rims } else { gaps }).sorted_by(border => border.vertices.size)
}

// Returns the square root of the area within some borders.
fn breadth(borders: [Border], surface: Surface) -> F64 {
  var total = 0.0
  for border in borders { total = total.hypot(surface.contour_of(border).breadth) }
  total
}

// Returns the borders that the sides make, if a walk along them takes these turns.
fn follow(turns: [Turn], sides: [Side]) -> List<Border> {
  var next = Map<(Size, Size), Size>()
  for turn in turns {
    next[(turn.from, turn.vertex)] = turn.to
    next[(turn.to, turn.vertex)] = turn.from
  }

  steps = sides.map(side => (side.from, side.to))
  backward = sides.map(side => (side.to, side.from))

  // A walk that has ends is started from one. Once those are gone, only loops are left.
  first_steps = (steps + backward).filter(((from, to)) => not next.has((to, from)))
  var found = List<Border>(), unwalked = Set.of(steps)
  for (start, second) in first_steps + steps {
    var walk: List<Size> = [start], is_forward = List<Bool>(), from = start, to = second
    loop {
      is_along = unwalked.swap_remove((from, to))
      if not (is_along or unwalked.swap_remove((to, from))) { break }
      walk.push(to)
      is_forward.push(is_along)
      (from, to) = (to, next.get((from, to)) else break)
    }

    found += defects.borders_along(walk, is_forward)
  }

  found
}
