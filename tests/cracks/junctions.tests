// Closing cracks at T-junctions.

import math { tau }
import mend { Point, Triangle, point, repair }
import random
import ../helpers/shapes {
  bent, cracked, cube, flat, jittered, moved, scrambled, tile, unit_cube, volume,
}

// One triangle above the x axis, and two below it that meet `gap` under the middle of its base.
fn tee(gap: F64) -> List<Triangle> {
  (left, middle, right, bottom) = (flat(0.0, 0.0), flat(4.0, -gap), flat(8.0, 0.0), flat(4.0, -4.0))
  [[left, right, flat(4.0, 4.0)], [left, bottom, middle], [middle, bottom, right]]
}

test "an edge is split at a corner that's within the welding distance" {
  mended = repair(tee(each(0.0, 0.25, -0.25)), 0.25)
  expect mended.fates == [:split([0, 1]), :kept(2), :kept(3)] and mended.sources == [0, 0, 1, 2]
  expect mended.report.borders.map(border => border.vertices.size) == [4]
}

test "a wider crack is left open and reported" {
  mended = repair(tee(0.2501), 0.25)
  expect mended.fates == [:kept(0), :kept(1), :kept(2)]
  expect mended.report.borders.sum(border => border.vertices.size) == 7
}

test "a distance of zero closes an exact junction on a slanted edge, at any scale" {
  scale = F64(1).ldexp(each(-900, 0, 900))
  slanted = moved(tee(0.0), p => point(3.0 * p.x + p.y, 7.0 * p.x - p.y, 11.0 * p.x) * scale)
  expect repair(slanted, 0.0).fates[0] == :split([0, 1])
}

test "edges that overlap like bricks split each other" {
  report = repair(tile(0.0, 0.0, 2.0, 1.0) + tile(1.0, 1.0, 3.0, 2.0), 0.01).report
  expect report.borders.map(border => border.vertices.size) == [8]
}

test "a corner on a shared edge splits both of its faces" {
  spike = [flat(1.0, 1.0), point(1.0, 0.0, 3.0), point(0.0, 1.0, 3.0)]
  mended = repair(tile(0.0, 0.0, 2.0, 2.0) + [spike], 0.01)
  expect mended.fates == [:split([0, 1]), :split([2, 3]), :kept(4)]
}

test "a triangle that welding collapsed doesn't split an edge" {
  speck = [flat(1.0, 0.0); 3]
  expect repair(tile(0.0, 0.0, 2.0, 2.0) + [speck], 0.01).mesh.faces.size == 2
}

test "a loose triangle that's no thicker than the welding distance collapses" {
  (base, tip) = each((8.0, flat(3.0, 0.0)), (8.0, flat(3.0, 1.0)), (1.12, flat(0.56, 0.9)))
  expect repair([[flat(0.0, 0.0), flat(base, 0.0), tip]], 1.0).fates == [:dropped(:collapsed)]
}

test "duplicates that only show after a split are dropped" {
  (left, middle, right, top) = (flat(0.0, 0.0), flat(1.0, 0.0), flat(2.0, 0.0), flat(1.0, 1.0))
  (whole, first, second) = ([left, right, top], [left, middle, top], [middle, right, top])
  expect repair([whole, first, second], 0.01).fates
    == [:split([0, 1]), :dropped(:duplicate_of(0)), :dropped(:duplicate_of(0))]
  expect repair([first, second, whole], 0.01).fates == [:kept(0), :kept(1), :dropped(:covered)]

  // A second copy doesn't name the first, which has no face either.
  expect repair([whole, first, first], 0.01).fates[2] == :dropped(:duplicate_of(0))
  expect repair([first, second, whole, whole], 0.01).fates[3] == :dropped(:covered)
}

test "a cube whose sides don't match becomes watertight" (seed: u32) {
  var rng = random.new(seed), rows = [0; 6]
  for edit count in rows { count = 1 + rng.below(6) }
  soup = scrambled(jittered(cube(flat(0.0, 0.0), 1.0, rows), 0.0005, edit rng), edit rng)
  mended = repair(soup, 0.001)
  expect mended.report.is_clean() and mended.fates.all(fate => fate is not :dropped(_))
  expect mended.mesh.faces.size == 2 * mended.mesh.vertices.size - 4
  expect (volume(mended.mesh.triangles()) - 1.0).abs() < 0.002
}

test "one edge can be split thousands of times" {
  var soup = List<Triangle>.filled_by(5000, i => [
    flat(F64(i), 0.0),
    flat(F64(i), -1.0),
    flat(F64(i + 1), 0.0),
  ])
  soup.push([flat(0.0, 0.0), flat(5000.0, 0.0), flat(0.0, 5000.0)])
  mended = repair(soup, 0.001)
  expect mended.fates[5000] is :split(parts) and parts.size == 5000
  expect mended.report.borders.size == 1
}

test "a split doesn't drag an edge toward a corner that was out of reach" {
  stray = [flat(2.0, -0.3), point(2.0, -3.0, 1.0), point(2.0, -3.0, 2.0)]
  expect repair(tee(0.25) + [stray], 0.25).fates[0] == :split([0, 1])
}

test "a border's corner splits a shared edge that it only comes near" {
  spike = [point(1.0, 1.0, 0.005), point(1.0, 0.0, 3.0), point(0.0, 1.0, 3.0)]
  expect repair(tile(0.0, 0.0, 2.0, 2.0) + [spike], 0.01).mesh.faces.size == 5
}

test "a solid's corner splits a border that it only comes near" {
  sheet = [point(-1.0, 1.0, -0.005), point(1.0, -1.0, -0.005), point(0.0, 0.0, -2.0)]
  expect repair(unit_cube() + [sheet], 0.01).fates[12] == :split([12, 13])
}

test "a solid's corner splits another solid's edge only if it touches" {
  (gap, face_count) = each((0.0, 26), (0.005, 24))
  corner = point(0.5, 0.5, 1.0 + gap)
  balanced = moved(unit_cube(), p => corner + point(p.x - p.z, p.y - p.z, p.x + p.y + p.z))
  mended = repair(unit_cube() + balanced, 0.01)
  expect mended.mesh.faces.size == face_count and mended.report.is_clean()
}

// Two cones whose rims overlap like bricks, so that the crack between them has no end.
fn spinning_top() -> List<Triangle> {
  var soup = List<Triangle>()
  for i in 0..24 {
    soup.push([ring_point(2 * i), ring_point(2 * i + 2), point(0.0, 0.0, 1.0)])
    soup.push([ring_point(2 * i + 3), ring_point(2 * i + 1), point(0.0, 0.0, -1.0)])
  }

  soup
}

test "a crack that runs in a ring is closed, even if a fin stands on it" {
  expect repair(spinning_top(), 0.02).report.is_clean()

  fin = [ring_point(0), ring_point(1), flat(3.0, 0.0)]
  expect "{repair(spinning_top() + [fin], 0.02).report}"
    == "1 open border, 1 overshared edge, 0 one-sided pieces"
}

test "a crack that leads into a ring isn't followed round it forever" {
  start = ring_point(2).mix(ring_point(1), 6.0)
  flaps: List<Triangle> = [
    [start, ring_point(2), point(3.0, 0.0, 1.0)],
    [ring_point(1), start, point(3.0, 0.0, -1.0)],
  ]
  expect repair(spinning_top() + flaps, 0.02).fates[..49].all(fate => fate is :split([_, _]))
}

fn ring_point(i: Int) -> Point {
  angle = tau * F64(i % 48) / 48.0
  flat(angle.cos(), angle.sin())
}

test "a crack is closed when its corner is beside the very end of the edge" (seed: u8) {
  var rng = random.new(seed), soup = cube(flat(0.0, 0.0), 4.0)
  [a, b, c] = soup.remove(0)

  // This is farther from b than a is, and just over the distance from a.
  stop = a.mix(b, 0.025) + point(0.0, 0.998, 0.0)
  mended = repair(scrambled(soup + [[a, stop, c], [stop, b, c]], edit rng), 1.0)
  expect mended.report.is_clean() and mended.mesh.faces.size == 14
}

// A small solid with one corner at `tip`. None of its edges is parallel to a side of a cube.
fn crystal(tip: Point) -> List<Triangle> {
  moved(unit_cube(), p => tip - (p + point(1.0, 1.0, 1.0) * (p.x + p.y + p.z)) * 0.01)
}

test "a corner that touches one lip of a crack doesn't open it again" {
  var soup = unit_cube()
  [a, b, c] = soup.remove(0)
  stop = a.mix(b, 0.75) + point(0.0, 0.0005, 0.0)
  soup += [[a, stop, c], [stop, b, c]]
  expect repair(soup + crystal(a.mix(b, 0.25)), 0.001).report.is_clean()
}

test "a cracked solid is closed wherever another one touches it" (seed: u32) {
  var rng = random.new(seed), soup = bent(cracked(cracked(unit_cube(), edit rng), edit rng), 5e-5)
  [a, b, _] = soup[rng.below(soup.size)]
  soup += crystal(a.mix(b, 0.41))
  expect repair(scrambled(soup, edit rng), 1e-4).report.is_clean()
}

// A fin along the first side of the unit cube's first triangle.
fn cube_fin() -> Triangle { [flat(0.0, 0.0), point(0.0, 0.0, 1.0), flat(-1.0, -1.0)] }

test "a crack is closed when a fin shares its long lip" {
  var soup = unit_cube()
  [a, b, c] = soup.remove(0)
  stop = a.mix(b, 0.5) + point(0.0, 0.0005, 0.0)
  mended = repair(soup + [[a, stop, c], [stop, b, c], cube_fin()], 0.001)
  expect "{mended.report}" == "1 open border, 2 overshared edges, 0 one-sided pieces"
}

test "a cracked solid with a fin is open only round the fin, and faces outward" (seed: u32) {
  var rng = random.new(seed)
  model = cracked(cracked(unit_cube() + [cube_fin()], edit rng), edit rng)
  mended = repair(scrambled(jittered(model, each(0.0, 0.0005), edit rng), edit rng), 0.001)
  expect mended.report.borders is [border] and not border.is_loop
  expect (volume(mended.mesh.triangles()) - 1.0).abs() < 0.002
}

test "an edge from a distant corner isn't split at a vertex that's nowhere near it" {
  far = point(1e20, 7e19, 3e19)
  soup: List<Triangle> = [
    [far, flat(0.0, 0.0), flat(0.0, -1.0)],
    [far, flat(1.0, 0.0), flat(2.0, 0.0)],
    [flat(0.0, 0.0), flat(1.0, 0.0), flat(0.0, 1.0)],
  ]
  expect repair(soup, 1e-5).mesh.triangles() == soup
}
