// Finds which points are inside a loop, by counting the edges to the left of each. It ignores z.

import ../space/geometry { Point }

// An edge, with the end that has the lower y first. It includes that end, and not the other.
type Rise { low: Point, high: Point }

// Returns whether each point is inside the outline. That's only a guess if the outline crosses
// itself.
pub fn are_inside(points: [Point], outline: [Point]) -> List<Bool> {
  rises = List.filled_by(outline.size, at => {
    (from, to) = (outline[at], outline[(at + 1) % outline.size])
    if from.y < to.y { Rise { low: from, high: to } } else { Rise { low: to, high: from } }
  })

  var is_inside = List.filled(points.size, false)
  ids = List<Size>.filled_by(points.size, id => id).sorted_by(id => points[id].y)
  cross_band(ids, rises, points, edit is_inside)
  is_inside
}

// Takes some points in order of y. The edges that cross their whole band are in one order all the
// way, so a binary search counts them. The others are left to the band's halves.
fn cross_band(ids: [Size], rises: [Rise], points: [Point], edit is_inside: [Bool]) {
  if ids.is_empty() or rises.is_empty() { return }
  (bottom, top) = (points[ids[0]].y, points[ids[ids.size - 1]].y)
  var whole = List<Rise>(), partial = List<Rise>()
  for rise in rises {
    if rise.low.y <= bottom and top < rise.high.y {
      whole.push(rise)
    } else if rise.low.y <= top and bottom < rise.high.y {
      partial.push(rise)
    }
  }

  whole.sort_by(rise => rise.x_at(bottom) + rise.x_at(top))
  for id in ids {
    crossings = whole.partition_point(rise => rise.x_at(points[id].y) < points[id].x)
    if crossings % 2 == 1 { is_inside[id] = not is_inside[id] }
  }

  // allow(may-not-terminate): each call halves the band, and a single point has no partial edge
  cross_band(ids[..ids.size / 2], partial, points, edit is_inside)
  cross_band(ids[ids.size / 2..], partial, points, edit is_inside)
}

fn Rise.x_at(self, y: F64) -> F64 {
  @low.x + (@high.x - @low.x) * ((y - @low.y) / (@high.y - @low.y))
}
