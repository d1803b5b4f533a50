// Cracks and slivers among faces that are thinner than the welding distance.

import mend { Point, Triangle, point, repair }
import random
import ../helpers/measures { outline_gap, smallest_gap, vertices_of }
import ../helpers/shapes {
  cone, cracked, cylinder, disc, flat, jittered, moved, pinwheeled, plugged, scrambled, unit_cube,
  volume,
}

test "a sound model is unchanged, even where its faces are thinner than the welding distance" {
  expect repair(cone(200), each(0.001, 0.01, 0.03)).mesh.triangles() == cone(200)
}

test "a triangle with no area that plugs a T-junction is replaced by a split" {
  var soup = moved(unit_cube(), p => point(0.7 * p.x + 0.1 * p.z, p.y - 0.3 * p.z, 0.9 * p.z) + 0.1)
  [a, b, c] = soup.remove(0)
  stop = a.mix(b, 0.3)
  soup += [[a, stop, c], [stop, b, c], [a, b, stop]]
  mended = repair(soup, 1e-9)
  expect mended.fates[13] == :dropped(:collapsed)
  expect mended.report.is_clean() and mended.mesh.faces.size == 14
}

test "a stray sliver along an edge is dropped" {
  mended = repair(unit_cube() + [[flat(0.0, 0.0), flat(1.0, 0.0), flat(0.5, -0.005)]], 0.01)
  expect mended.fates[12] == :dropped(:collapsed) and mended.report.is_clean()
}

test "cracks among thin faces are closed" (seed: u32) {
  var rng = random.new(seed)
  reach = each(0.0001, 0.001, 0.01)
  model = cracked(cone(60), edit rng)
  mended = repair(jittered(model, reach / 10.0, edit rng), reach)
  expect (volume(mended.mesh.triangles()) - volume(cone(60))).abs() < reach

  // Welding has to merge even distinct vertices if they're near, and that can pinch the surface.
  if smallest_gap(vertices_of(model)) > 1.2 * reach { expect mended.report.is_clean() }
}

test "cracks that run within the welding distance of each other are closed separately" {
  var rng = random.new(each(0..12))
  expect repair(jittered(cracked(cone(200), edit rng), 0.0001, edit rng), 0.001).report.is_clean()
}

test "the two sides of a sharp rim aren't stitched together" {
  var rng = random.new(599162391)
  expect repair(jittered(cracked(cone(60), edit rng), 0.001, edit rng), 0.01).report.is_clean()
}

test "a corner closes its own crack, though another edge is nearer" (seed: u8) {
  var rng = random.new(seed)
  (o, a, b, c) = (flat(0.0, 0.0), flat(200.0, 0.0), flat(600.0, 12.0), flat(1000.0, 59.0))
  (d, m, top) = (flat(1000.0, 114.0), flat(150.0, 6.0), point(300.0, 20.0, 500.0))
  walls: List<Triangle> = [[a, o, top], [b, a, top], [c, b, top], [d, c, top], [o, d, top]]
  soup = walls + [[o, a, b], [o, m, c], [m, b, c], [o, c, d]]
  mended = repair(soup, 10.0)
  expect mended.report.is_clean() and mended.sources == [0, 1, 2, 3, 4, 5, 5, 6, 7, 8]
  expect_closed(scrambled(soup, edit rng), 10.0, 7)
}

// With these seeds, closing the narrowest cracks first leaves a defect.
test "a cylinder with fanned caps is closed" {
  var rng = random.new(each(110, 118, 135, 163, 312))
  model = cracked(cylinder(256), edit rng)
  expect_closed(jittered(model, 0.0015, edit rng), 0.003, vertices_of(model).size)
}

test "cracks of every kind are closed, at distances up to the smallest detail" (seed: u32) {
  var rng = random.new(seed), model = if rng.chance(0.5) { cone(24) } else { cylinder(12) }
  if rng.chance(0.5) { model = pinwheeled(model, edit rng) }
  for _ in 0..=rng.below(3) { model = cracked(model, edit rng) }

  // In each of these, vertices that should differ stay more than the distance apart.
  (share, noise) = each((0.3, 0.5), (0.53, 0.5), (0.99, 0.0))
  vertices = vertices_of(model)
  reach = share * smallest_gap(vertices)
  expect_closed(scrambled(jittered(model, noise * reach, edit rng), edit rng), reach, vertices.size)
}

test "a plug among thin faces splits only the edge that it touches" (seed: u32) {
  var rng = random.new(seed)
  model = plugged(scrambled(cone(24), edit rng), edit rng)
  vertices = vertices_of(model)
  mended = repair(model, 0.99 * smallest_gap(vertices))
  expect mended.report.is_clean() and mended.mesh.vertices.size == vertices.size
  expect mended.fates.count(fate => fate is :dropped(_)) == (model.size - cone(24).size) / 2
}

test "two plugs that lie back to back leave a closed solid closed" {
  (a, b, c, d) = (flat(0.0, 0.0), flat(8.0, 0.0), flat(4.0, 8.0), point(4.0, 0.0, 8.0))

  // Neither touches ab, but q touches pb.
  (p, q) = (flat(4.0, 0.0002), flat(6.0, 0.0001))
  walls: List<Triangle> = [[a, d, c], [b, c, d], [p, a, c], [b, p, c], [a, q, d], [q, b, d]]
  expect repair(walls + [[b, a, p], [a, b, q]], 0.001).report.is_clean()
}

test "cracks and plugs together are closed, though the plugs aren't quite flat" (seed: u32) {
  var rng = random.new(seed), model = cracked(cone(12), edit rng)
  for _ in 0..2 { model = plugged(scrambled(model, edit rng), edit rng) }
  reach = max(0.3 * smallest_gap(vertices_of(model)), 1e-6)

  // An STL file rounds its coordinates in the first way.
  soup = each(moved(model, p => p.to_f32().to_f64()), jittered(model, reach / 4.0, edit rng))
  mended = repair(soup, reach)
  expect mended.report.is_clean()
  expect (volume(mended.mesh.triangles()) - volume(cone(12))).abs() < reach
}

test "slivers that are stacked along an edge leave no hole" {
  (a, b, c, d) = (flat(0.0, 0.0), flat(64.0, 0.0), flat(0.0, 64.0), point(0.0, 0.0, 64.0))
  (p, q, r) = (flat(32.0, -0.0001), flat(48.0, -0.0001), flat(56.0, 0.0001))
  walls: List<Triangle> = [[a, d, c], [b, c, d], [a, p, d], [p, b, d], [b, p, c], [p, a, c]]
  expect repair(walls + [[a, q, p], [a, b, q], [b, r, q], [r, p, q]], 0.001).report.is_clean()
}

test "plugs that are cracked and plugged themselves leave no defect" {
  var rng = random.new(each(0..1000)), model = cone(7)
  for _ in 0..3 { model = cracked(model, edit rng, plug_share: 0.5) }
  expect repair(moved(model, p => p.to_f32().to_f64()), 1e-5).report.is_clean()
}

test "cracks that end at a hole are closed, and the hole is left as it was" (seed: u32) {
  var rng = random.new(seed), model = cylinder(24)
  hole = model.remove(rng.below(48))
  model = cracked(model, edit rng)
  mended = repair(scrambled(jittered(model, 0.01, edit rng), edit rng), 0.02)
  expect "{mended.report}" == "1 open border, 0 overshared edges, 0 one-sided pieces"
  expect mended.report.borders[0].vertices.size
    == vertices_of(model).count(vertex => outline_gap(vertex, hole) < 1e-9)
}

test "a sound sheet of thin faces isn't stitched to its own border" (seed: u32) {
  var rng = random.new(seed)
  expect repair(jittered(disc(200), 0.008, edit rng), 0.016).fates.all(fate => fate is :kept(_))
}

test "a thin face beside a border is kept if its corner is inside the sheet" {
  (left, right, inner, top) = (flat(0.0, 0.0), flat(8.0, 0.0), flat(3.0, 0.5), flat(4.0, 8.0))
  sheet: List<Triangle> = [[left, right, inner], [right, top, inner], [top, left, inner]]
  expect repair(sheet, 1.0).mesh.triangles() == sheet
}

test "cracks that run beside a sheet's border are closed" {
  var rng = random.new(each(0..200))
  model = cracked(disc(24), edit rng)
  (share, noise) = each((0.53, 0.5), (0.95, 0.0))
  reach = share * smallest_gap(vertices_of(model))
  report = repair(scrambled(jittered(model, noise * reach, edit rng), edit rng), reach).report
  expect "{report}" == "1 open border, 0 overshared edges, 0 one-sided pieces"
}

// Expects a solid with no handles, which has lost none of its triangles or vertices.
fn expect_closed(soup: [Triangle], reach: F64, vertex_count: Int) {
  mended = repair(soup, reach)
  expect mended.report.is_clean() and mended.fates.all(fate => fate is not :dropped(_))
  expect mended.mesh.vertices.size == vertex_count
  expect mended.mesh.faces.size == 2 * vertex_count - 4
}
