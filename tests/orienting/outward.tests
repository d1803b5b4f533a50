// Choosing a piece's outward side.

import mend { point, repair }
import random
import ../helpers/measures { normal }
import ../helpers/shapes {
  band, cracked, cube, flat, inverted, moved, scrambled, tile, unit_cube, volume,
}

test "a closed piece faces outward however it came in" (seed: u32) {
  var rng = random.new(seed)
  expect volume(repair(scrambled(unit_cube(), edit rng), 0.0).mesh.triangles()) == 1.0
}

test "an inside-out solid is turned, whatever its size and place" {
  (offset, size) = each((0.0, 1.0), (1e12, 0.5), (0.0, 1e-300), (-1e300, 1e299))
  solid = cube(point(offset, offset, offset), size)
  mended = repair(inverted(solid), 0.0)
  expect mended.mesh.triangles() == solid and not mended.flipped.has(false)
}

test "solids that share an edge are each turned outward" {
  other = cube(flat(1.0, 1.0), 1.0)
  mended = repair(unit_cube() + inverted(other), 0.0)
  expect mended.mesh.triangles() == unit_cube() + other
  expect mended.report.overshared_edges.size == 1
}

test "an open piece follows most of its area, and not most of its faces" {
  small = tile(0.0, 0.0, 1.0, 1.0) + tile(1.0, 0.0, 2.0, 1.0)
  large = tile(2.0, 0.0, 9.0, 1.0)
  expect repair(inverted(small) + large, 0.0).mesh.triangles() == small + large
}

test "a room with a doorway keeps facing inward" {
  expect not repair(inverted(unit_cube()[1..]), 0.0).flipped.has(true)
}

test "a one-sided piece is reported and left alone, and the others are still turned" (seed: u32) {
  var rng = random.new(seed)
  strip = scrambled(band(each(1, 3)), edit rng)
  mended = repair(strip + inverted(unit_cube()), 1e-6)
  expect mended.report.one_sided_pieces.map(piece => piece.faces)
    == [List.filled_by(96, id => Size(id))]
  expect mended.flipped == List.filled(96, false) + List.filled(12, true)
  faces = mended.mesh.triangles()
  for id, triangle in strip {
    for corner in 0..3 {
      expect (faces[id][corner] - triangle[corner]).length() <= 1e-6
    }
  }
}

test "in a one-sided piece, the parts of a split triangle face the way that it did" (seed: u32) {
  var rng = random.new(seed)
  strip = scrambled(cracked(band(1), edit rng), edit rng)
  mended = repair(strip, 1e-6)
  expect "{mended.report}" == "1 open border, 0 overshared edges, 1 one-sided piece"
  expect mended.mesh.faces.size > strip.size
  for id, face in mended.mesh.triangles() {
    expect normal(face).dot(normal(strip[mended.sources[id]])) > 0.0
  }
}

test "a band with a full twist has two sides and two borders" (seed: u32) {
  var rng = random.new(seed)
  report = repair(scrambled(band(2), edit rng), 1e-6).report
  expect report.one_sided_pieces.is_empty() and report.borders.size == 2
}

test "if the two windings have the same area, the first face decides" {
  up = [flat(0.0, 0.0), flat(1.0, 0.0), flat(1.0, 1.0)]
  down = [flat(0.0, 0.0), flat(0.0, 1.0), flat(1.0, 1.0)]
  mended = repair([up, down], 0.01)
  expect mended.mesh.faces == [[0, 1, 2], [0, 2, 3]] and mended.flipped == [false, true]

  swapped = repair([down, up], 0.01)
  expect swapped.flipped == [false, true]
  expect swapped.mesh.triangles().all(face => normal(face).z < 0.0)
}
