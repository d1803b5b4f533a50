// Finds the edges of ring-shaped gaps: flat loops in one plane, one inside another, with no face
// between them.

import ../space/geometry { Point, point_within }
import ../space/point_tree { Entry, PointTree }
import ../topology/mesh { Mesh }
import ./contour { Contour }
import ./crossings { RingGap }
import ./enclosure

// Loops or faces, by one point of each, and which of them a loop has been found to hold.
type Contents { tree: PointTree, is_held: List<Bool> }

// Returns whether each loop is an edge of such a gap.
pub fn find(loops: [Contour], mesh: Mesh) -> List<Bool> {
  var is_edge = List.filled(loops.size, false)
  if loops.count(contour => contour.is_flat) < 2 { return is_edge }

  // With the smallest first, each loop is left with just what lies directly inside it.
  order = List<Size>
    .filled_by(loops.size, id => id)
    .filter(id => loops[id].is_flat and not loops[id].is_line())
    .sorted_by(id => loops[id].breadth)
  var gaps = gaps_between(loops, order)
  if gaps.is_empty() { return is_edge }

  // The faces' middles rule out most gaps, and cost less to find than their crossings.
  middles = List.filled_by(mesh.faces.size, id => Entry {
    point: point_within(mesh.triangle(mesh.faces[id])),
    id,
  })

  gaps = uncovered(gaps, middles, loops, order, mesh)
  gaps = uncovered(gaps, crossings.find(gaps, loops, mesh), loops, order, mesh)
  for gap in gaps {
    is_edge[gap.outer] = true
    for other in gap.inner {
      if loops[gap.outer].is_level_with(loops[other]) { is_edge[other] = true }
    }
  }

  is_edge
}

// Returns a gap for each loop that has another directly inside it, and in one plane with it.
fn gaps_between(loops: [Contour], order: [Size]) -> List<RingGap> {
  // Thousands of loops can share a corner, but an edge is in just one.
  var borders = Contents(loops.map(contour => contour.corners[0] * 0.5 + contour.corners[1] * 0.5))
  var gaps = List<RingGap>()
  for id in order {
    outer = loops[id]
    inner = borders.take_inside(outer, other => {
      if other != id and loops[other].is_flat { loop_samples(loops[other], outer) } else { none }
    })

    if inner.any(other => outer.is_level_with(loops[other])) {
      gaps.push(RingGap { outer: id, inner })
    }
  }

  gaps
}

// Each spot is a point of a face. Returns the gaps that hold no spot of a face along their plane.
fn uncovered(
  gaps: [RingGap],
  spots: [Entry],
  loops: [Contour],
  order: [Size],
  mesh: Mesh,
) -> List<RingGap> {
  var faces = Contents(spots.map(spot => spot.point)), is_covered = List.filled(loops.size, false)
  for id in order {
    outer = loops[id]
    between = faces.take_inside(outer, at => face_samples(spots[at], mesh, outer))
    is_covered[id] = not between.is_empty()
  }

  gaps.filter(gap => not is_covered[gap.outer])
}

fn Contents.new(points: [Point]) -> Contents {
  Contents {
    tree: PointTree(List.filled_by(points.size, id => Entry { point: points[id], id })),
    is_held: List.filled(points.size, false),
  }
}

// Returns those that have all their samples inside a loop, unless an earlier loop took them.
fn Contents.take_inside(
  edit self,
  outer: Contour,
  samples_of: fn(Size) -> List<Point>?,
) -> List<Size> {
  var samples = List<Point>(), spans = List<(Size, Size, Size)>()
  @tree.search(
    box => outer.may_reach(box),
    entry => {
      if not @is_held[entry.id]
          and outer.is_near(outer.place(entry.point))
          and samples_of(entry.id) is some(found) {
        spans.push((entry.id, samples.size, samples.size + found.size))
        samples += found
      }
    },
  )

  is_inside = enclosure.are_inside(samples, outer.points)
  var taken = List<Size>()
  for (id, start, end) in spans {
    if is_inside[start..end].has(false) { continue }
    @is_held[id] = true
    taken.push(id)
  }

  taken
}

// Returns a point within each edge, and one beside each corner, or none if the loop isn't near the
// outer one's plane. The corner itself won't do, since the two may share it.
fn loop_samples(inner: Contour, outer: Contour) -> List<Point>? {
  if not inner.corners.all(corner => outer.is_near(outer.place(corner))) { return none }
  var samples = List<Point>()
  for at, corner in inner.corners {
    (from, to) = (outer.place(corner), outer.place(inner.corners[(at + 1) % inner.corners.size]))
    samples += [from.mix(to, 0.001), from.mix(to, 0.5)]
  }

  samples
}

// Returns a spot's point, or none unless its face lies along the loop's plane.
fn face_samples(spot: Entry, mesh: Mesh, outer: Contour) -> List<Point>? {
  if outer.place_along(mesh.triangle(mesh.faces[spot.id])) is none { return none }
  [outer.place(spot.point)]
}
