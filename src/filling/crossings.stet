// Finds the faces that reach into a gap from beyond its borders. Such a face may have neither its
// middle nor a corner there, but it crosses a line that runs just inside one of the gap's edges.

import ../space/geometry { Bounds, Point, Triangle, clipped, distance, scale_of }
import ../space/point_tree { Entry, PointTree }
import ../space/segment { Segment, strip_around }
import ../topology/mesh { Mesh }
import ./contour { Contour, area_vector }

// The space inside one flat loop and outside some others, by their positions in a list of loops.
pub data RingGap { outer: Size, inner: List<Size> }

// An edge of a gap, which is on its left as the outer loop sees it.
type Shore { outer: Size, from: Point, to: Point }

// Returns the points where faces cross those lines, each with its face.
pub fn find(gaps: [RingGap], loops: [Contour], mesh: Mesh) -> List<Entry> {
  var found = List<Entry>()
  if gaps.is_empty() { return found }
  shores = gaps.flat_map(gap => shores_of(gap, loops))
  boxes =
    shores.map(shore => Bounds.around([shore.from, shore.to]).grown(loops[shore.outer].thickness()))
  tree = PointTree.of_boxes(shores.map(shore => shore.from * 0.5 + shore.to * 0.5), boxes)
  normals = PointTree(gaps.map(gap => Entry { point: loops[gap.outer].normal(), id: gap.outer }))
  for id, face in mesh.faces {
    triangle = mesh.triangle(face)
    if not may_lie_along(triangle, normals) { continue }
    bounds = Bounds.around(triangle)
    (spine, width) = strip_around(triangle) else panic("a face's corners differ")
    tree.search(
      box => box.is_near(bounds, 0.0) and spine.may_reach(box, width),
      entry => {
        if not boxes[entry.id].is_near(bounds, 0.0) { return }
        outer = loops[shores[entry.id].outer]
        point = crossing(shores[entry.id], triangle, outer) else return

        // At a corner the line meets the next edge, which a face may overlap by a hair.
        is_at_edge = tree.has(
          box => box.holds(Bounds.at(point)),
          other => shores[other.id].is_near(point, outer.mesh_reach() / 2.0),
        )
        if not is_at_edge { found.push(Entry { point, id }) }
      },
    )
  }

  found
}

// Whether a face is within 60° of any gap's plane. This spares the walls round them a search.
fn may_lie_along(triangle: Triangle, normals: PointTree) -> Bool {
  (u, v) = (triangle[1] - triangle[0], triangle[2] - triangle[0])
  normal = (u / scale_of(u)).cross(v / scale_of(v)).normalize_or_zero()
  normals.has(
    box => box.center().dot(normal).abs() + box.half_size().dot(normal.abs()) > 0.5,
    entry => entry.point.dot(normal).abs() > 0.5,
  )
}

fn shores_of(gap: RingGap, loops: [Contour]) -> List<Shore> {
  var shores = List<Shore>()
  for id in gap.inner + [gap.outer] {
    var corners = copy loops[id].corners
    is_counterclockwise = area_vector(corners.map(corner => loops[gap.outer].place(corner))).z > 0.0
    if is_counterclockwise != (id == gap.outer) { corners.reverse() }
    for at, from in corners {
      shores.push(Shore { outer: gap.outer, from, to: corners[(at + 1) % corners.size] })
    }
  }

  shores
}

fn Shore.is_near(self, point: Point, reach: F64) -> Bool {
  distance(point, @from) <= reach or Segment(@from, @to).passes_by(point, reach)
}

// Returns a point that's the welding distance from a shore, and that a face is seen to cover.
fn crossing(shore: Shore, triangle: Triangle, outer: Contour) -> Point? {
  var placed = try outer.place_along(triangle)
  if area_vector(placed).z < 0.0 { placed.reverse() }

  (from, to) = (outer.place(shore.from), outer.place(shore.to))
  left = try Point { x: from.y - to.y, y: to.x - from.x, z: 0.0 }.normalize()
  var line: List<Point> = [from + left * outer.reach, to + left * outer.reach]
  for at, corner in placed {
    side = placed[(at + 1) % 3] - corner
    line = clipped(line, point => side.cross(point - corner).z)
  }

  if line.is_empty() { return none }
  point = outer.unplace(Bounds.around(line).center())
  if point.is_finite() { point } else { none }
}
