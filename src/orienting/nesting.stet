// Finds which closed pieces lie inside a skin, by counting how often a ray crosses it. A piece
// that only touches the skin from within is inside, so a point within reach of it counts too.

import math { pi }
import ../space/geometry { Bounds, Point, Triangle, distance, length, point_within, scale_of }
import ../space/point_tree { Entry, PointTree }
import ../space/segment { Segment, strip_around }
import ../topology/mesh { Mesh }
import ./skins { Skin }

// Returns the outermost skin around each of the skins, by its position among them. That's the skin
// itself if it's in no other. Only closed pieces are looked for inside others.
pub fn outermost(mesh: Mesh, all: [Skin], reach: F64) -> List<Size> {
  // One point of each piece is enough to rule out most pairs.
  var samples = List<Entry>()
  for id, skin in all {
    if skin.makeup is :open_pieces { continue }
    samples.push(Entry { point: point_within(mesh.triangle(mesh.faces[skin.faces[0]])), id })
  }

  tree = PointTree(samples)
  var found = List<Size?>.filled(all.size, none)

  // With the largest first, an enclosed piece is found once, and is never searched itself.
  ids = List<Size>.filled_by(all.size, id => id)
  for outer in ids.sorted_by(id => -length(all[id].bounds.half_size())) {
    if found[outer] is not none { continue }
    room = all[outer].bounds.grown(reach)
    if not may_hold_another(outer, room, all, tree) { continue }
    candidates = samples_in_or_on(mesh, all[outer], tree, reach)
      .keys()
      .filter(inner => inner != outer and found[inner] is none and room.holds(all[inner].bounds))

    for inner in enclosed_candidates(mesh, all[outer], candidates, all, reach) {
      found[inner] = outer
    }
  }

  // A piece that touches its skin on every side can come before it, and be found later.
  for inner in ids {
    while found[inner] is some(outer) and found[outer] is some(beyond) { found[inner] = beyond }
  }

  ids.map(id => found[id] else id)
}

// Returns the candidates that have all their samples in the outer skin or on it.
fn enclosed_candidates(
  mesh: Mesh,
  outer: Skin,
  candidates: [Size],
  all: [Skin],
  reach: F64,
) -> Set<Size> {
  var samples = List<Entry>(), owners = List<Size>()
  for candidate in candidates {
    for point in samples_of(mesh, all[candidate]) {
      samples.push(Entry { point, id: owners.size })
      owners.push(candidate)
    }
  }

  held = samples_in_or_on(mesh, outer, PointTree(samples), reach)
  var enclosed = Set.of(candidates)
  for sample, owner in owners {
    if not held.has(sample) { _ = enclosed.swap_remove(owner) }
  }

  enclosed
}

// Returns a skin's vertices, and a point within each face.
fn samples_of(mesh: Mesh, skin: Skin) -> List<Point> {
  Set.of(skin.faces.flat_map(face => mesh.faces[face])).map(vertex => mesh.vertices[vertex])
    + skin.faces.map(face => point_within(mesh.triangle(mesh.faces[face])))
}

// A quick test that spares most skins a search for each of their faces.
fn may_hold_another(outer: Size, room: Bounds, all: [Skin], tree: PointTree) -> Bool {
  tree.has(
    box => box.is_near(room, 0.0),
    sample => sample.id != outer and room.holds(all[sample.id].bounds),
  )
}

// Returns the samples that are inside a skin, or within reach of it.
fn samples_in_or_on(mesh: Mesh, skin: Skin, tree: PointTree, reach: F64) -> Set<Size> {
  var held = samples_with_odd_crossings(mesh, skin, tree)
  for face in skin.faces {
    triangle = mesh.triangle(mesh.faces[face])
    room = Bounds.around(triangle).grown(reach)
    (spine, width) = strip_around(triangle) else panic("a face's corners differ")
    tree.search(
      box => box.is_near(room, 0.0) and spine.may_reach(box, width + reach),
      sample => {
        if room.holds(Bounds.at(sample.point))
            and not held.has(sample.id)
            and touches(triangle, sample.point, reach + spine.rounding_error(sample.point)) {
          held.add(sample.id)
        }
      },
    )
  }

  held
}

// Whether a point is within reach of a triangle's corners, its sides or the face between them.
fn touches(triangle: Triangle, point: Point, reach: F64) -> Bool {
  var is_over_face = true
  for at, from in triangle {
    (side, far) = (Segment(from, triangle[(at + 1) % 3]), triangle[(at + 2) % 3])
    if distance(from, point) <= reach or side.passes_by(point, reach) { return true }
    angle = side.angle(point, far)
    if not (angle <= pi / 2.0 and side.offset(point) * angle.sin() <= reach) {
      is_over_face = false
    }
  }

  is_over_face
}

// Returns the samples whose rays, which run along the x axis, cross the skin an odd number of
// times.
fn samples_with_odd_crossings(mesh: Mesh, skin: Skin, tree: PointTree) -> Set<Size> {
  scale = scale_of(skin.bounds.half_size())
  var inside = Set<Size>()
  for face in skin.faces {
    [a, b, c] = mesh.triangle(mesh.faces[face])
    var shadow = Bounds.at(Point { ..a, x: skin.bounds.low.x })
    for corner in [a, b, c] { shadow.include(corner) }

    // No ray crosses a level face, but those from every flush pocket would run along it.
    if shadow.low.y == shadow.high.y or shadow.low.z == shadow.high.z { continue }
    (spine, width) = strip_around([end_on(a), end_on(b), end_on(c)]) else continue
    tree.search(
      box => box.is_near(shadow, 0.0)
        and spine.may_reach(Bounds { low: end_on(box.low), high: end_on(box.high) }, width),
      sample => {
        origin = sample.point
        if is_hit([(a - origin) / scale, (b - origin) / scale, (c - origin) / scale]) {
          if not inside.swap_remove(sample.id) { inside.add(sample.id) }
        }
      },
    )
  }

  inside
}

fn end_on(point: Point) -> Point { Point { ..point, x: 0.0 } }

// Whether the positive x axis crosses the triangle.
fn is_hit(triangle: Triangle) -> Bool {
  [a, b, c] = triangle
  surrounds_axis = (passes_beside(a, b) != passes_beside(b, c)) != passes_beside(c, a)
  surrounds_axis and a.x * turn(b, c).abs() + b.x * turn(c, a).abs() + c.x * turn(a, b).abs() > 0.0
}

// Whether an edge crosses z = 0 at a positive y. Both of an edge's faces get the same answer, so a
// ray that goes exactly through an edge or a vertex is still counted correctly.
fn passes_beside(p: Point, q: Point) -> Bool {
  (p.z <= 0.0 < q.z and turn(p, q) > 0.0) or (q.z <= 0.0 < p.z and turn(q, p) > 0.0)
}

fn turn(p: Point, q: Point) -> F64 { p.y * q.z - p.z * q.y }
