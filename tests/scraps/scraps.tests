// Dropping small scraps.

import mend {
  Fate, InvalidDistance, InvalidHoleLimit, InvalidScrapSize, Mesh, Triangle, point, repair,
  repair_and_fill, repair_and_fill_without_scraps, repair_without_scraps,
}
import random
import ../helpers/shapes {
  any_length, block, cube, flat, inverted, moved, open_box, sphere, volume,
}

const scrap = Fate.dropped(:scrap)

// One triangle with an area of 0.5, beside the block.
fn crumb() -> List<Triangle> { [[flat(20.0, 0.0), flat(21.0, 0.0), flat(20.0, 1.0)]] }

fn counts(mesh: Mesh) -> (Int, Int) { (mesh.vertices.size, mesh.faces.size) }

test "a loose triangle is dropped, and the others' faces move up" {
  mended = repair_without_scraps(crumb() + block(), 0.01, 0.6)
  expect counts(mended.mesh) == (8, 12) and mended.report.is_clean()
  expect mended.fates[..2] == [scrap, :kept(0)] and mended.sources[0] == 1
  expect "{mended.fates[0]}" == "dropped, since it's part of a scrap"
}

test "a group with just the size's area stays" {
  mended = repair_without_scraps(crumb() + block(), 0.01, each(0.5, 0.0, -0.0))
  expect counts(mended.mesh) == (11, 13) and mended.report.borders.size == 1
  expect mended == repair(crumb() + block(), 0.01)
}

test "triangles that weld together are measured together" {
  soup = block() + crumb() + [[flat(21.001, 0.0), flat(21.0, 1.0), flat(20.0, 1.001)]]
  expect repair_without_scraps(soup, 0.01, 0.75).mesh.faces.size == 14
  mended = repair_without_scraps(soup, 0.01, 1.5)
  expect mended.fates[12..] == [scrap, scrap] and mended.report.is_clean()
}

test "triangles that meet at a T-junction are measured together" {
  (left, middle, right, bottom) = (flat(0.0, 0.0), flat(1.0, 0.0), flat(2.0, 0.0), flat(1.0, -1.0))
  soup = [[left, right, flat(1.0, 1.0)], [left, bottom, middle], [middle, bottom, right]]
  expect counts(repair_without_scraps(soup, 0.01, 1.5).mesh) == (5, 4)
  mended = repair_without_scraps(soup, 0.01, 3.0)
  expect mended.fates == [scrap, scrap, scrap] and counts(mended.mesh) == (0, 0)
}

test "a small cavity is a scrap, though it's closed" {
  soup = block() + inverted(cube(point(4.0, 4.0, 4.0), 1.0))
  (size, faces, expected) = each((5.0, 24, 999.0), (7.0, 12, 1000.0))
  mesh = repair_without_scraps(soup, 0.01, size).mesh
  expect mesh.faces.size == faces and volume(mesh.triangles()) == expected
}

test "a triangle that only touches a corner is dropped" {
  hanging = [point(10.0, 10.0, 10.0), point(11.0, 10.0, 11.0), point(10.0, 11.0, 11.0)]
  mended = repair_without_scraps(block() + [hanging], 0.01, 2.0)
  expect counts(mended.mesh) == (8, 12) and mended.report.is_clean()
}

test "a vertex that stays can be a scrap's corner" {
  near = flat(-0.005, 0.0)
  mended = repair_without_scraps([[near, flat(-1.0, 0.0), flat(-1.0, -1.0)]] + block(), 0.01, 1.0)
  expect mended.fates[0] == scrap and counts(mended.mesh) == (8, 12) and mended.report.is_clean()
  expect mended.mesh.vertices.has(near) and not mended.mesh.vertices.has(flat(0.0, 0.0))
}

test "a scrap's corner can collapse a thin model's faces, with a clean report" {
  plate = moved(block(), p => point(p.x, p.y, 0.0015 * p.z))
  stray = [point(0.0, 0.0, 0.0075), flat(-1.0, 0.0), flat(0.0, -1.0)]
  mended = repair_without_scraps([stray] + plate, 0.01, 1.0)
  expect mended.fates[0] == scrap and mended.fates.count(fate => fate is :dropped(:collapsed)) == 2
  expect mended.report.is_clean()
}

test "an edge that a scrap split stays split" {
  stop = flat(5.0, 0.0)
  soup = [[stop, flat(5.0, -1.0), point(5.0, -1.0, -1.0)]] + block()
  mended = repair_without_scraps(soup, 0.01, 1.0)
  expect mended.fates[0] == scrap and mended.fates.count(fate => fate is :split(_)) == 2
  expect counts(mended.mesh) == (9, 14) and mended.mesh.vertices.has(stop)
  expect volume(mended.mesh.triangles()) == 1000.0 and mended.report.is_clean()
}

test "a small fin on an overshared edge stays" {
  fin = [point(10.0, 10.0, 0.0), point(10.0, 10.0, 10.0), point(10.1, 10.1, 5.0)]
  mended = repair_without_scraps(block() + [fin], 0.01, 2.0)
  expect mended.mesh.faces.size == 13 and mended.fates.all(fate => fate is :kept(_))
  expect mended.report.borders.size == 1 and mended.report.overshared_edges.size == 1
}

test "the copies of a scrap are scraps, however they're divided" {
  (left, middle, right, top) = (flat(20.0, 0.0), flat(21.0, 0.0), flat(22.0, 0.0), flat(21.0, 1.0))
  (whole, first, second) = ([left, right, top], [left, middle, top], [middle, right, top])
  copies = each(
    [whole, whole, whole, whole],
    [whole, first, second, whole],
    [whole, first, first, first],
    [first, second, whole, whole],
    [first, whole, whole, second],
  )

  expect repair_without_scraps(block() + copies, 0.01, 1.0) == repair(block() + copies, 0.01)
  expect repair_without_scraps(block() + copies, 0.01, 1.1).fates[12..] == List.filled(4, scrap)
}

test "other dropped triangles keep their reasons" {
  (left, middle, right, top) = (flat(0.0, 0.0), flat(1.0, 0.0), flat(2.0, 0.0), flat(1.0, 1.0))
  soup = crumb() + [
    [left, middle, top],
    [middle, right, top],
    [left, right, top],
    [left, top, middle],
    [flat(20.0, 0.0), flat(21.0, 0.0), flat(21.0, 0.0)],
    [flat(20.0, 0.0), flat(21.0, 0.0), flat(F64.infinity(), 0.0)],
  ]

  expect repair_without_scraps(soup, 0.01, 0.6).fates == [
    scrap,
    :kept(0),
    :kept(1),
    :dropped(:covered),
    :dropped(:duplicate_of(1)),
    :dropped(:collapsed),
    :dropped(:not_finite),
  ]
}

test "a negative, infinite or NaN size is refused, after the distance" {
  size = each(-1.0, F64.infinity(), 0.0 / 0.0)
  expect repair_without_scraps(block(), 0.01, size) fails InvalidScrapSize { .. }
  expect repair_without_scraps(block(), -1.0, size) fails InvalidDistance { .. }
}

expect "{InvalidScrapSize { size: -1.0 }}"
  == "the scrap size has to be finite and at least 0, not -1"

test "a scrap goes before it can be patched" {
  (corner, far) = (flat(20.0, 0.0), flat(21.0, 0.0))
  soup = open_box(flat(0.0, 0.0), 10.0)
    + [[corner, flat(20.0, 1.0), far], [corner, far, point(20.0, 0.0, 1.0)]]

  // With its patch, the scrap's area would be over 2.
  filled = repair_and_fill_without_scraps(soup, 0.01, any_length, each(5.0, 1.5))
  expect counts(filled.mesh) == (8, 12) and filled.patches.size == 1 and filled.report.is_clean()
  expect filled.fates[10..] == [scrap, scrap]

  whole = repair_and_fill_without_scraps(soup, 0.01, any_length, 0.0)
  expect counts(whole.mesh) == (12, 16) and whole.patches.size == 2
  expect whole == repair_and_fill(soup, 0.01, any_length)
}

test "a scrap in a flat hole no longer keeps it open" {
  corner = each(point(0.0, 0.0, 10.0), point(1.0, 1.0, 10.0))
  soup = open_box(flat(0.0, 0.0), 10.0) + [[corner, point(2.0, 1.0, 10.0), point(1.0, 2.0, 10.0)]]
  expect repair_and_fill(soup, 0.01, any_length).why_open.has(:ring_gap)
  filled = repair_and_fill_without_scraps(soup, 0.01, any_length, 2.0)
  expect filled.report.is_clean() and volume(filled.mesh.triangles()) == 1000.0
}

test "a sphere with crumbs round a ragged hole comes out clean" {
  var rng = random.new(each(0..40))
  ragged = sphere().filter(([a, _, _]) => a.x < 0.6 or (a.x < 0.9 and rng.chance(0.4)))

  // The rim may happen to leave no crumb, so there's always one in the middle.
  soup = ragged + sphere().filter(([a, _, _]) => a.x == 1.0)[..1]
  expect not repair_and_fill(soup, 0.001, any_length).report.is_clean()
  expect repair_and_fill_without_scraps(soup, 0.001, any_length, 1.0).report.is_clean()
}

test "with filling, a bad size is refused after the distance and the limit" {
  size = each(-1.0, F64.infinity(), 0.0 / 0.0)
  expect repair_and_fill_without_scraps(block(), 0.01, 1.0, size) fails InvalidScrapSize { .. }
  expect repair_and_fill_without_scraps(block(), 0.01, -1.0, size) fails InvalidHoleLimit { .. }
  expect repair_and_fill_without_scraps(block(), -1.0, -1.0, size) fails InvalidDistance { .. }
}
