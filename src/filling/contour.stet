// The shape of a loop of vertices, seen from where it looks largest.

import ../space/geometry {
  Bounds, Point, Triangle, clipped, longest_side, relative_rounding_error, scale_of,
}
import ../topology/mesh { Face }
import ./flatness

// A contour has its own coordinates, which are near 1 for a loop of any size. In them the loop is
// longest along x, and runs counterclockwise around z.
pub type Contour {
  // These three are in the mesh's coordinates. The breadth is the square root of the loop's area.
  pub readonly corners: List<Point>,
  box: Bounds,
  pub readonly breadth: F64,
  frame: Frame,
  // The rest are in the contour's.
  pub readonly points: List<Point>,
  bounds: Bounds,
  // A bound on the rounding error in a point.
  pub readonly rounding: F64,
  // The welding distance, with that error.
  pub readonly reach: F64,
  pub readonly is_flat: Bool,
}

type Frame { center: Point, scale: F64, x: Point, y: Point, z: Point }

pub fn Contour.new(ids: [Size], vertices: [Point], weld_distance: F64) -> Contour {
  corners = ids.map(id => vertices[id])
  box = Bounds.around(corners)
  frame = Frame(corners, box)
  points = corners.map(corner => frame.place(corner))

  // An axis adds no error if the corners all have the same coordinate on it, however large.
  varies = (box.high - box.low).map(extent => if extent > 0.0 { 1.0 } else { 0.0 })
  magnitude = max(box.high.max(-box.low).times(varies).max_abs_component(), F64.smallest_normal())
  rounding = relative_rounding_error * (magnitude / frame.scale)
  reach = weld_distance / frame.scale + rounding
  is_flat = flatness.is_flat(points, reach)
  breadth = area_vector(points).length().sqrt() * frame.scale
  Contour {
    corners,
    box,
    breadth,
    frame,
    points,
    bounds: Bounds.around(points),
    rounding,
    reach,
    is_flat,
  }
}

// Returns the base and the height of a face on three of the points. It's none for a face that has
// no area, or that's folded over in a flat loop.
pub fn Contour.measure(self, face: Face) -> (F64, F64)? {
  (a, b, c) = (@points[face[0]], @points[face[1]], @points[face[2]])
  (normal, base) = ((b - a).cross(c - a), longest_side([a, b, c]))
  height = (if @is_flat { normal.z } else { normal.length() }) / base
  if height > @rounding { (base, height) } else { none }
}

// Whether the loop is a line, to within rounding.
pub fn Contour.is_line(self) -> Bool { @bounds.half_size().y <= @rounding }

// Returns a point of the mesh in the contour's coordinates.
pub fn Contour.place(self, point: Point) -> Point { @frame.place(point) }

pub fn Contour.unplace(self, placed: Point) -> Point {
  @frame.center + (@frame.x * placed.x + @frame.y * placed.y + @frame.z * placed.z) * @frame.scale
}

// Returns the direction of the contour's z in the mesh.
pub fn Contour.normal(self) -> Point { @frame.z }

// Returns `reach` in the mesh's coordinates.
pub fn Contour.mesh_reach(self) -> F64 { @reach * @frame.scale }

// Returns the thickness, in the mesh's coordinates, of the layer that counts as the loop's plane.
pub fn Contour.thickness(self) -> F64 {
  (@bounds.high.z - @bounds.low.z + 4.0 * @reach) * @frame.scale
}

// Places a face, or returns none unless it lies along the loop's plane. A low wall is near the
// plane too, but stands across it. Only the part by the loop is judged, since the plane is too
// rough a guess to follow far.
pub fn Contour.place_along(self, triangle: Triangle) -> Triangle? {
  placed = [@place(triangle[0]), @place(triangle[1]), @place(triangle[2])]
  normal = area_vector(placed)
  if not (2.0 * normal.z * normal.z > normal.length_squared()) { return none }
  if placed.all(corner => @is_near(corner)) { return placed }

  var part = clipped(placed, point => point.x - @bounds.low.x)
  part = clipped(part, point => @bounds.high.x - point.x)
  part = clipped(part, point => point.y - @bounds.low.y)
  part = clipped(part, point => @bounds.high.y - point.y)
  if not part.is_empty() and part.all(corner => @is_near(corner)) { placed } else { none }
}

// This is true of every placed point that's inside the loop and in one plane with it.
pub fn Contour.is_near(self, placed: Point) -> Bool {
  placed.is_finite() and @bounds.is_near(Bounds.at(placed), 2.0 * @reach)
}

// This is true of every box of the mesh that has such a point, and false of most others.
pub fn Contour.may_reach(self, box: Bounds) -> Bool {
  margin = 2.0 * @reach
  if not box.is_near(@box, margin * @frame.scale) { return false }
  half = box.half_size() / @frame.scale
  extent = Point {
    x: half.dot(@frame.x.abs()),
    y: half.dot(@frame.y.abs()),
    z: half.dot(@frame.z.abs()),
  }

  // A huge box's center is placed only roughly, so its extent gets some slack.
  gap = (@place(box.center()) - @bounds.center()).abs() - @bounds.half_size() - extent * 1.001
  not (gap.x > margin or gap.y > margin or gap.z > margin)
}

// Whether one plane is within the welding distance of both loops.
pub fn Contour.is_level_with(self, other: Contour) -> Bool {
  placed = other.corners.map(corner => @place(corner))
  var both = @bounds
  for point in placed { both.include(point) }

  // The first test spares a long loop a pass for each small one inside it.
  both.half_size().z <= @reach or flatness.is_flat(@points + placed, @reach)
}

fn Frame.new(corners: [Point], box: Bounds) -> Frame {
  (center, scale) = (box.center(), scale_of(box.half_size()))
  points = corners.map(corner => (corner - center) / scale)
  z = area_vector(points).normalize() else Point { x: 0.0, y: 0.0, z: 1.0 }
  end = farthest(points, points[0], z)
  y = z.cross(farthest(points, end, z) - end).normalize()
    else z.unit_perpendicular()
    else panic("z has a length")
  Frame { center, scale, x: y.cross(z), y, z }
}

fn Frame.place(self, point: Point) -> Point {
  offset = (point - @center) / @scale
  Point { x: offset.dot(@x), y: offset.dot(@y), z: offset.dot(@z) }
}

// Returns the point that looks farthest from `start`, when seen along `view`.
fn farthest(points: [Point], start: Point, view: Point) -> Point {
  points.max_by(point => view.cross(point - start).length_squared()) else panic("a loop has points")
}

// Returns the direction from which a loop looks largest, times the area that it has from there.
pub fn area_vector(points: [Point]) -> Point {
  var sum = Point.zero()
  for at in 2..points.size {
    sum += (points[at - 1] - points[0]).cross(points[at] - points[0])
  }

  sum * 0.5
}
