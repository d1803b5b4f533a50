// Checks that each triangle's fate is true of it, by welding the soup again in a slow, plain way.

import mend { Mended, Point, Triangle }
import ../helpers/measures { fraction_along, outline_gap, segment_gap, surface_gap }
import ../helpers/shapes { moved }

// Every corner has to be finite, and of a modest size. `scraps` has the faces that were dropped.
pub fn expect_true_fates(
  soup: [Triangle],
  weld_distance: F64,
  mended: Mended,
  scraps: List<Triangle> = [],
) {
  (vertices, wholes) = plain_weld(soup, weld_distance)
  (faces, reach) = (mended.mesh.triangles(), weld_distance + 1e-12)
  expect mended.mesh.vertices.all(vertex => vertices.has(vertex))

  for id, whole in wholes {
    earlier = faces[..mended.sources.partition_point(source => source < id)]
    own = as_they_came(id, mended)
    match mended.fates[id] {
      :kept(_) => expect own == [whole]
      :split(_) => {
        expect own.all(part => winds_like(part, whole, reach))
        expect is_covered(whole, earlier + own, reach)
      }
      :dropped(:collapsed) => expect is_thin(whole, vertices, reach)
      :dropped(:duplicate_of(original)) => {
        expect (as_they_came(original, mended) + [wholes[original]]).any(
          other => whole.all(corner => other.has(corner)) and other.all(corner => whole.has(corner))
        )
      }
      :dropped(:covered) => expect is_covered(whole, earlier, reach)
      :dropped(:not_finite) => panic("triangle {id} is finite")
      :dropped(:scrap) =>
        expect scraps.any(face => face.all(corner => outline_gap(corner, whole) <= reach))
    }
  }
}

fn plain_weld(soup: [Triangle], reach: F64) -> (List<Point>, List<Triangle>) {
  var vertices = List<Point>()
  for corner in soup.flat_map(triangle => triangle) {
    if vertices.all(vertex => (vertex - corner).length() > reach) { vertices.push(corner) }
  }

  wholes = moved(soup, corner => {
    vertices.min_by(vertex => (vertex - corner).length()) else panic("the first corner is a vertex")
  })

  (vertices, wholes)
}

// Returns a triangle's faces, with any flip undone.
pub fn as_they_came(triangle: Size, mended: Mended) -> List<Triangle> {
  var found = List<Triangle>()
  for face, source in mended.sources {
    if source != triangle { continue }
    [a, b, c] = mended.mesh.triangle(mended.mesh.faces[face])
    found.push(if mended.flipped[face] { [a, c, b] } else { [a, b, c] })
  }

  found
}

// Returns where p is on each side that it's near, as a number that runs from 0 to 3 round the
// whole.
fn places(p: Point, whole: Triangle, reach: F64) -> List<F64> {
  var found = List<F64>()
  for side, from in whole {
    to = whole[(side + 1) % 3]
    if segment_gap(p, from, to) <= reach { found.push(F64(side) + fraction_along(p, from, to)) }
  }

  found
}

// Whether a walk round the whole meets the part's corners in their own order. Two can be abreast.
fn winds_like(part: Triangle, whole: Triangle, reach: F64) -> Bool {
  at = part.map(corner => places(corner, whole, reach))
  at[0].any(a => at[1].any(b => at[2].any(c => a <= b <= c or b <= c <= a or c <= a <= b)))
}

// Whether two corners were welded, or one vertex is near all three sides.
fn is_thin(whole: Triangle, vertices: [Point], reach: F64) -> Bool {
  [a, b, c] = whole
  a == b or b == c or c == a or vertices.any(vertex => places(vertex, whole, reach).size == 3)
}

// Whether the faces that have all their corners on its outline fill the whole, but for a margin.
fn is_covered(whole: Triangle, faces: [Triangle], reach: F64) -> Bool {
  [a, b, c] = whole
  parts = faces.filter(face => face.all(corner => outline_gap(corner, whole) <= reach))
  for i in 1..7 {
    for j in 1..7 - i {
      p = (a * F64(i) + b * F64(j) + c * F64(7 - i - j)) / 7.0
      if outline_gap(p, whole) > reach and parts.all(part => surface_gap(p, part) > reach) {
        return false
      }
    }
  }

  not parts.is_empty()
}
