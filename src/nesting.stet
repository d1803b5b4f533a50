// Finds which closed pieces lie inside a skin, by counting how often a ray crosses them.

import ./geometry { Bounds, Point, Triangle, length, point_within, scale_of }
import ./mesh { Mesh, bounds_of }
import ./point_tree { Entry, PointTree }
import ./segment { Segment }
import ./skins { Skin }

// Returns the outermost skin around each closed piece. Those are the first `piece_count` skins.
pub fn outermost(mesh: Mesh, all: [Skin], piece_count: Size) -> List<Size?> {
  (pieces, bounds) = (all[..piece_count], all.map(skin => bounds_of(skin, mesh)))

  // One point of each piece is enough to rule out most pairs.
  var samples = List<Entry>()
  for id, piece in pieces {
    samples.push(Entry { point: point_within(mesh.triangle(mesh.faces[piece[0]])), id })
  }

  tree = PointTree(samples)
  var found = List<Size?>.filled(pieces.size, none)

  // With the largest first, an enclosed piece is found once, and is never searched itself.
  ids = List<Size>.filled_by(all.size, id => id)
  for outer in ids.sorted_by(id => -length(bounds[id].half_size())) {
    if outer < piece_count and found[outer] is not none { continue }
    if not may_hold_another(bounds[outer], bounds, tree) { continue }
    candidates = samples_inside(mesh, all[outer], bounds[outer], tree)
      .keys()
      .filter(inner => found[inner] is none and bounds[outer].surrounds(bounds[inner]))

    for inner in wholly_inside(mesh, all[outer], bounds[outer], candidates, pieces) {
      found[inner] = outer
    }
  }

  found
}

// Returns the candidates that have all their samples inside the outer skin.
fn wholly_inside(
  mesh: Mesh,
  outer: Skin,
  bounds: Bounds,
  candidates: [Size],
  pieces: [Skin],
) -> Set<Size> {
  var samples = List<Entry>(), owners = List<Size>()
  for candidate in candidates {
    for point in samples_of(mesh, pieces[candidate]) {
      samples.push(Entry { point, id: owners.size })
      owners.push(candidate)
    }
  }

  inside = samples_inside(mesh, outer, bounds, PointTree(samples))
  var enclosed = Set.of(candidates)
  for sample, owner in owners {
    if not inside.has(sample) { _ = enclosed.swap_remove(owner) }
  }

  enclosed
}

// Returns a point within each face, and one beside each vertex. The vertex itself won't do, since
// other pieces may share it.
fn samples_of(mesh: Mesh, piece: Skin) -> List<Point> {
  var points = List<Point>(), seen = Set<Size>()
  for face in piece {
    within = point_within(mesh.triangle(mesh.faces[face]))
    points.push(within)
    for vertex in mesh.faces[face] {
      if seen.has(vertex) { continue }
      seen.add(vertex)
      points.push(mesh.vertices[vertex].mix(within, 0.001))
    }
  }

  points
}

// A quick test that spares most pieces a search for each of their faces.
fn may_hold_another(outer: Bounds, bounds: [Bounds], tree: PointTree) -> Bool {
  var is_found = false
  tree.search(
    box => box.is_near(outer, 0.0),
    sample => {
      if outer.surrounds(bounds[sample.id]) { is_found = true }
    },
  )

  is_found
}

// Returns the samples whose rays, which run along the x axis, cross the skin an odd number of
// times.
fn samples_inside(mesh: Mesh, skin: Skin, bounds: Bounds, tree: PointTree) -> Set<Size> {
  scale = scale_of(bounds.half_size())
  var inside = Set<Size>()
  for face in skin {
    [a, b, c] = mesh.triangle(mesh.faces[face])
    var shadow = Bounds.at(Point { ..a, x: bounds.low.x })
    for corner in [a, b, c] { shadow.include(corner) }
    (spine, width) = strip_around([a, b, c]) else continue
    tree.search(
      box => box.is_near(shadow, 0.0)
        and spine.may_reach(Bounds { low: end_on(box.low), high: end_on(box.high) }, width),
      sample => {
        origin = sample.point
        if is_hit([(a - origin) / scale, (b - origin) / scale, (c - origin) / scale]) {
          if not inside.swap_remove(sample.id) { inside.add(sample.id) }
        }
      },
    )
  }

  inside
}

// Returns a strip that covers a triangle as the rays see it, or none if they see only a point. For
// a thin, slanting triangle, it's far smaller than a box.
fn strip_around(triangle: Triangle) -> (Segment, F64)? {
  (a, b, c) = (end_on(triangle[0]), end_on(triangle[1]), end_on(triangle[2]))
  sides = [(a, b, c), (b, c, a), (c, a, b)]
  (from, to, opposite) =
    sides.max_by(side => length(side.1 - side.0)) else panic("there are three sides")
  if from == to { return none }
  spine = Segment(from, to)
  (spine, spine.offset(opposite) + spine.rounding_error(opposite))
}

fn end_on(point: Point) -> Point { Point { ..point, x: 0.0 } }

// Whether the positive x axis crosses the triangle.
fn is_hit(triangle: Triangle) -> Bool {
  [a, b, c] = triangle
  surrounds_axis = (passes_beside(a, b) != passes_beside(b, c)) != passes_beside(c, a)
  surrounds_axis and a.x * turn(b, c).abs() + b.x * turn(c, a).abs() + c.x * turn(a, b).abs() > 0.0
}

// Whether an edge crosses z = 0 at a positive y. Both of an edge's faces get the same answer, so a
// ray that goes exactly through an edge or a vertex is still counted correctly.
fn passes_beside(p: Point, q: Point) -> Bool {
  (p.z <= 0.0 < q.z and turn(p, q) > 0.0) or (q.z <= 0.0 < p.z and turn(q, p) > 0.0)
}

fn turn(p: Point, q: Point) -> F64 { p.y * q.z - p.z * q.y }
