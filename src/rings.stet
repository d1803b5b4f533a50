// Finds the edges of ring-shaped gaps: flat loops in one plane, one inside another, with no face
// between them.

import ./contour { Contour, area_of }
import ./enclosure
import ./geometry { Point, Triangle, point_within }
import ./mesh { Mesh }
import ./point_tree { Entry, PointTree }

// Loops or faces, by one point of each, and which of them a loop has been found to hold.
type Contents { tree: PointTree, is_held: List<Bool> }

// Returns whether each loop is an edge of such a gap.
pub fn find(loops: [Contour], mesh: Mesh) -> List<Bool> {
  var is_edge = List.filled(loops.size, false)
  flat = List<Size>.filled_by(loops.size, id => id).filter(id => loops[id].is_flat)
  if flat.size < 2 { return is_edge }

  // Thousands of loops can share a corner, but an edge is in just one.
  var borders = Contents(loops.map(contour => contour.corners[0] * 0.5 + contour.corners[1] * 0.5))
  var faces = Contents(mesh.faces.map(face => point_within(mesh.triangle(face))))

  // With the smallest first, each loop is left with just what lies directly inside it.
  for id in flat.sorted_by(id => loops[id].breadth) {
    outer = loops[id]
    if outer.is_line() { continue }
    inner = borders.take_inside(outer, other => {
      if other != id and loops[other].is_flat { loop_samples(loops[other], outer) } else { none }
    })

    between = faces.take_inside(outer, face => face_samples(mesh.triangle(mesh.faces[face]), outer))
    if not between.is_empty() { continue }
    for other in inner.filter(other => outer.is_level_with(loops[other])) {
      is_edge[id] = true
      is_edge[other] = true
    }
  }

  is_edge
}

fn Contents.new(points: [Point]) -> Contents {
  Contents {
    tree: PointTree(List.filled_by(points.size, id => Entry { point: points[id], id })),
    is_held: List.filled(points.size, false),
  }
}

// Returns those that have all their samples inside a loop, unless an earlier loop took them.
fn Contents.take_inside(
  edit self,
  outer: Contour,
  samples_of: fn(Size) -> List<Point>?,
) -> List<Size> {
  var samples = List<Point>(), spans = List<(Size, Size, Size)>()
  @tree.search(
    box => outer.may_reach(box),
    entry => {
      if not @is_held[entry.id]
          and outer.is_near(outer.place(entry.point))
          and samples_of(entry.id) is some(found) {
        spans.push((entry.id, samples.size, samples.size + found.size))
        samples += found
      }
    },
  )

  is_inside = enclosure.are_inside(samples, outer.points)
  var taken = List<Size>()
  for (id, start, end) in spans {
    if is_inside[start..end].has(false) { continue }
    @is_held[id] = true
    taken.push(id)
  }

  taken
}

// Returns a point within each edge, and one beside each corner, or none if the loop isn't near the
// outer one's plane. The corner itself won't do, since the two may share it.
fn loop_samples(inner: Contour, outer: Contour) -> List<Point>? {
  if not inner.corners.all(corner => outer.is_near(outer.place(corner))) { return none }
  var samples = List<Point>()
  for at, corner in inner.corners {
    (from, to) = (outer.place(corner), outer.place(inner.corners[(at + 1) % inner.corners.size]))
    samples += [from.mix(to, 0.001), from.mix(to, 0.5)]
  }

  samples
}

// Returns a point within a face, or none unless it lies along the loop's plane. A low wall is near
// the plane too, but stands across it.
fn face_samples(triangle: Triangle, outer: Contour) -> List<Point>? {
  placed = [outer.place(triangle[0]), outer.place(triangle[1]), outer.place(triangle[2])]
  normal = area_of(placed)
  if not (placed.all(corner => outer.is_near(corner))
      and 2.0 * normal.z * normal.z > normal.length_squared()) {
    return none
  }

  [point_within(placed)]
}
