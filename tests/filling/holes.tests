// Filling holes, and the borders that stay open.

import math { tau }
import mend { InvalidDistance, InvalidHoleLimit, Triangle, point, repair, repair_and_fill }
import random
import ../helpers/measures { area, normal }
import ../helpers/shapes {
  any_length, band, block, cube, exported, flat, inverted, jittered, moved, open_box, scrambled,
  surface, tile, volume, walls,
}

fn box() -> List<Triangle> { open_box(flat(0.0, 0.0), 10.0) }

test "a box gets its top back, and faces outward" {
  is_reversed = each(false, true)
  filled = repair_and_fill(if is_reversed { inverted(box()) } else { box() }, 0.01, 40.0)
  expect (filled.mesh.vertices.size, filled.mesh.faces.size) == (8, 12)
  expect filled.patches is [patch] and patch.faces == [10, 11] and patch.vertices.size == 4
  expect filled.sources[9..] == [:triangle(9), :patch(0), :patch(0)]
  expect filled.flipped == List.filled(10, is_reversed) + [false, false]
  expect volume(filled.mesh.triangles()) == 1000.0 and filled.report.is_clean()
}

test "a hole that's longer than the limit stays open" {
  filled = repair_and_fill(box(), 0.01, each(39.9, 0.0))
  expect filled.mesh.faces.size == 10 and filled.patches.is_empty()
  expect filled.why_open == [:too_long] and filled.report == repair(box(), 0.01).report
}

test "a negative or NaN limit is refused, after the distance" {
  limit = each(-1.0, 0.0 / 0.0, -any_length)
  expect repair_and_fill(box(), 0.01, limit) fails InvalidHoleLimit { .. }
  expect repair_and_fill(box(), -1.0, limit) fails InvalidDistance { .. }
}

test "a solid that's now closed encloses its cavity" {
  soup = cube(flat(0.0, 0.0), 30.0)[1..] + inverted(cube(point(10.0, 10.0, 10.0), 10.0))
  filled = repair_and_fill(soup, 0.01, any_length)
  expect filled.flipped == List.filled(24, false)
  expect volume(filled.mesh.triangles()) == 26_000.0 and filled.report.is_clean()
  expect repair(soup, 0.01).flipped == List.filled(11, false) + List.filled(12, true)
}

test "a patch has no say in a cavity's winding" {
  // Of the box's ten triangles, six face one way and four the other.
  inner = open_box(point(10.0, 10.0, 10.0), 10.0)
  (inward, expected) = each((6, 26_000.0), (4, 28_000.0))
  var mixed = inverted(inner[..inward]) + inner[inward..]
  if each(false, true) { mixed.reverse() }
  filled = repair_and_fill(cube(flat(0.0, 0.0), 30.0) + mixed, 0.01, any_length)
  expect volume(filled.mesh.triangles()) == expected
}

fn open_prism() -> List<Triangle> {
  outline = [
    (0, 0),
    (15, 0),
    (30, 0),
    (30, 20),
    (20, 20),
    (20, 10),
    (10, 10),
    (10, 20),
    (0, 20),
  ].map(((x, y)) => flat(F64(x), F64(y)))
  bottom = [[0, 6, 1], [1, 6, 5], [1, 5, 2], [2, 5, 3], [3, 5, 4], [0, 8, 6], [6, 8, 7]]
  walls(outline) + bottom.map(([a, b, c]) => [outline[a], outline[b], outline[c]])
}

test "a concave hole is covered with no face folded over" {
  filled = repair_and_fill(open_prism(), 0.01, any_length)
  patch = filled.mesh.triangles()[25..]
  expect patch.size == 7 and patch.all(face => normal(face).z > 0.0) and area(patch) == 500.0
  expect volume(filled.mesh.triangles()) == 5000.0 and filled.report.is_clean()
}

test "so is one that's rotated, rounded and scrambled" (seed: u32) {
  var rng = random.new(seed)
  filled = repair_and_fill(scrambled(exported(open_prism(), edit rng), edit rng), 0.01, any_length)
  patch = filled.mesh.triangles()[25..]
  expect patch.all(face => area([face]) > 1.0) and (area(patch) - 500.0).abs() < 0.1
  expect (volume(filled.mesh.triangles()) - 5000.0).abs() < 0.1 and filled.report.is_clean()
}

test "a hole of any size is filled" {
  scale = each(1e-300, 1e-150, 1e150, 1e300)
  filled = repair_and_fill(moved(open_prism(), p => p * scale), 0.0, any_length)
  expect (area(moved(filled.mesh.triangles()[25..], p => p / scale)) - 500.0).abs() < 1e-9
  expect filled.report.is_clean()
}

test "a missing crease comes back sharp" {
  soup = box().filter(triangle => triangle.any(corner => corner.x < 10.0))
  filled = repair_and_fill(soup, 0.01, any_length)
  expect filled.patches is [patch] and patch.vertices.size == 6 and patch.faces.size == 4
  expect area(filled.mesh.triangles()[8..]) == 200.0 and volume(filled.mesh.triangles()) == 1000.0
}

test "the least area can round a crease, in a hole of under 100 edges" {
  soup = block(rows: 16).filter(
    triangle => triangle.any(corner => corner.x < 10.0) and triangle.any(corner => corner.z < 10.0)
  )
  filled = repair_and_fill(soup, 0.01, any_length)
  expect filled.patches is [patch] and patch.vertices.size == 96
  expect (volume(filled.mesh.triangles()) - 950.0).abs() < 5.0
}

test "a patch adds no edge that the mesh has" {
  (a, b, c, d) = (flat(0.0, 0.0), flat(10.0, 0.0), flat(0.0, 10.0), point(0.0, 0.0, 10.0))
  hinge: List<Triangle> = [[a, c, b], [a, b, d]]
  filled = repair_and_fill(hinge, 0.01, any_length)
  patch = filled.mesh.triangles()[2..]
  expect patch.size == 2 and patch.all(face => face.has(c) and face.has(d))
  expect volume(filled.mesh.triangles()) == 1000.0 / 6.0 and filled.report.is_clean()

  (e, f) = (point(0.0, 10.0, 10.0), point(-10.0, 10.0, 10.0))
  blocked = repair_and_fill(hinge + [[c, d, e], [c, f, d], [c, e, f], [d, f, e]], 0.01, any_length)
  expect blocked.mesh.faces.size == 6 and blocked.report.overshared_edges.is_empty()
  expect blocked.why_open == [:no_patch]
}

test "a sheet's hole is filled, and its rim isn't" (seed: u32) {
  var rng = random.new(seed), sheet = List<Triangle>()
  for cell in [0, 1, 2, 3, 5, 6, 7, 8] {
    (x, y) = (F64(cell % 3) * 10.0, F64(cell / 3) * 10.0)
    sheet += tile(x, y, x + 10.0, y + 10.0)
  }

  if each(false, true) {
    sheet = scrambled(exported(jittered(sheet, 0.005, edit rng), edit rng), edit rng)
  }

  filled = repair_and_fill(sheet, 0.01, any_length)
  expect filled.patches is [patch] and patch.faces.size == 2 and filled.why_open == [:flat_rim]
  limited = repair_and_fill(sheet, 0.01, 100.0)
  expect limited.patches == filled.patches and limited.why_open == [:too_long]
}

test "a lone triangle, a Möbius strip and a fin stay open" {
  fin = [point(10.001, 10.0, 2.0), point(10.001, 10.0, 8.0), point(20.0, 20.0, 5.0)]
  expect repair_and_fill([fin], each(0.0, 0.01), any_length).why_open == [:flat_rim]

  limit = each(0.0, any_length)
  expect repair_and_fill(band(1), 0.01, limit).why_open == [:one_sided]
  expect repair_and_fill(block() + [fin], 0.01, limit).why_open == [:not_a_loop]
}

test "a dish is a flat sheet if it's within the distance of a plane, and otherwise a bowl" {
  shallow = moved(box(), p => point(p.x, p.y, p.z * 0.0019))
  expect repair_and_fill(shallow, 0.01, any_length).why_open == [:flat_rim]
  deep = moved(box(), p => point(p.x, p.y, p.z * 0.0021))
  expect repair_and_fill(deep, 0.01, any_length).report.is_clean()
}

test "a hole in a plate as thin as that isn't its rim" {
  plate = moved(block()[..11], p => point(p.x, p.y, p.z * 0.0019))
  expect repair_and_fill(plate, 0.01, any_length).report.is_clean()
}

test "both ends of a tube of 5,000 sides are filled" {
  tube = surface(5000, 1, (s, t) => {
    angle = tau * s
    point(1000.0 * angle.cos(), 1000.0 * angle.sin(), t * (100.0 + 10.0 * (3.0 * angle).sin()))
  })

  filled = repair_and_fill(tube, 0.0001, any_length)
  expect filled.patches.map(patch => patch.faces.size) == [4998, 4998] and filled.report.is_clean()
}

test "the holes in a level part of a height map are filled, whatever its height" (mark: F64) {
  height = each(-3.4028235e38, 1e15, F64.max_value(), mark)
  if not height.is_finite() { return }
  var map = surface(8, 8, (s, t) => point(8.0 * s, 8.0 * t, if s <= 0.5 { height } else { 0.0 }))

  // One hole is at a height of 0, one is in the cliff and two are at the mark.
  for id in [100, 72, 42, 20] { _ = map.remove(id) }
  filled = repair_and_fill(map, 0.01, any_length)
  faces = filled.mesh.triangles()
  expect filled.patches.count(patch => area(patch.faces.map(face => faces[face])) == 0.5) >= 3
  expect not filled.why_open.has(:ring_gap)
}
