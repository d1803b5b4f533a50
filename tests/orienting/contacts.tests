// Solids that touch along an edge where holes have left just two faces, and sheets that look alike.

import mend { Triangle, point, repair, repair_and_fill }
import random
import ../helpers/measures { faces_by_edge, pair, runs_along }
import ../helpers/shapes {
  any_length, band, block, cone, cylinder, exported, flat, inverted, moved, scrambled, surface,
  tile, torus, volume,
}

// Two cubes that touch along the line where x and y are both 10.
fn first_cube(rows: Int = 1) -> List<Triangle> { block(rows: rows) }
fn second_cube(rows: Int = 1) -> List<Triangle> { block(10.0, 10.0, rows: rows) }

// Removes the triangle in the plane x = 10 that runs along that line at a height of 4.5.
fn notched(solid: [Triangle]) -> List<Triangle> {
  solid.filter(triangle => {
    ends = triangle.filter(corner => corner.y == 10.0)
    not (triangle.all(corner => corner.x == 10.0)
      and ends.any(end => end.z < 4.5)
      and ends.any(end => end.z > 4.5))
  })
}

test "two cubes that each lack a triangle where they touch aren't flipped" {
  (rows, count) = each((1, 22), (10, 2398))
  soup = notched(first_cube(rows)) + notched(second_cube(rows))
  mended = repair(soup, 0.01)
  expect soup.size == count and mended.mesh.triangles() == soup
  expect mended.report.one_sided_pieces.is_empty()

  filled = repair_and_fill(soup, 0.01, any_length)
  expect filled.mesh.triangles() == soup and Set.of(filled.why_open).keys() == [:no_patch]
}

test "no patch joins them if one is inside out" {
  soup = notched(first_cube()) + inverted(notched(second_cube()))
  filled = repair_and_fill(soup, 0.01, any_length)
  expect filled.patches.is_empty() and Set.of(filled.why_open).keys() == [:no_patch]
}

fn five_squares() -> List<Triangle> {
  [0.0, 1.0, 2.0, 3.0, 4.0].flat_map(x => tile(x, 0.0, x + 1.0, 1.0))
}

test "a strip that's partly reversed is still one piece" {
  strip = five_squares()
  expect repair(strip[..6] + inverted(strip[6..]), 0.01).mesh.triangles() == strip
}

test "a strip faces one way, whichever of its triangles are reversed" {
  var strip = five_squares()
  choice = each(0..1024)
  for id in 0..10 {
    if ((choice >> id) & 1) == 1 { strip[id].swap(1, 2) }
  }

  mended = repair(strip, 0.01)
  expect [five_squares(), inverted(five_squares())].has(mended.mesh.triangles())
  expect mended.flipped.count(is_flipped => is_flipped) <= 5
  expect mended.report.one_sided_pieces.is_empty()
}

test "a Möbius strip that's one square wide is still one-sided" {
  strip = band(1, columns: each(4, 7, 24), rows: 1)
  mended = repair(strip, 0.01)
  expect mended.report.one_sided_pieces is [piece] and piece.faces.size == strip.size
  expect not mended.flipped.has(true)
}

test "whichever triangles the common edge lacks, no face is flipped, and no clean report is false" {
  var rng = random.new(each(0..4))
  on_edge = (first_cube() + second_cube()).filter(
    triangle => triangle.count(p => p.x == 10.0 and p.y == 10.0) == 2
  )
  choice = each(0..16)
  missing = [0, 1, 2, 3].filter(at => ((choice >> at) & 1) == 1).map(at => on_edge[at])
  var soup =
    exported((first_cube() + second_cube()).filter(triangle => not missing.has(triangle)), edit rng)
  rng.shuffle(edit soup)
  expect_unturned(soup)

  // A cube that lacks both gets its crease cut off, since a patch can't use the other's edge.
  if [on_edge[..2], on_edge[2..]].any(pair => pair.all(triangle => missing.has(triangle))) {
    return
  }

  filled = repair_and_fill(each(soup, scrambled(soup, edit rng)), 0.01, any_length)
  expect not filled.why_open.is_empty() or (volume(filled.mesh.triangles()) - 2000.0).abs() < 0.1
}

fn expect_unturned(soup: [Triangle]) {
  (mended, filled) = (repair(soup, 0.01), repair_and_fill(soup, 0.01, any_length))
  expect not mended.flipped.has(true) and mended.report.one_sided_pieces.is_empty()
  expect not filled.flipped.has(true) and filled.report.one_sided_pieces.is_empty()
}

// The seeds are fixed, since a rare draw leaves no sign of two solids, as README.md says.
test "touching solids of any slant aren't flipped when a random tenth is missing" {
  var rng = random.new(each(0..200))
  (slant, height) = (1.6 * rng.float() - 0.8, 0.2 + 5.0 * rng.float())
  solids = moved(first_cube(4) + second_cube(4), p => point(p.x + slant * p.y, p.y, height * p.z))
  expect_unturned(exported(solids.filter(_ => rng.chance(0.9)), edit rng))
}

test "blunt solids, and tetrahedra, aren't flipped either" {
  (a, b, c, d) = (flat(10.0, 0.0), point(10.0, 0.0, 5.0), flat(0.0, 3.0), flat(0.0, -3.0))
  tetrahedron: List<Triangle> = [[a, c, b], [a, b, d], [a, d, c], [b, c, d]]
  var solid = each(tetrahedron, cylinder(100))
  _ = solid.remove(
    solid.find_where(triangle => triangle.has(a) and triangle.has(b)) else panic("it has that edge")
  )
  expect_unturned(solid + moved(solid, p => point(20.0 - p.x, -p.y, p.z)))
}

test "stray faces follow their own solid" (seed: u32) {
  var rng = random.new(seed)
  solids = notched(first_cube(4)) + notched(second_cube(4))
  soup = solids.map(([a, b, c]) => if rng.chance(0.1) { [a, c, b] } else { [a, b, c] })
  expect repair(soup, 0.01).mesh.triangles() == solids
}

test "the faces of one surface all agree, whatever is missing or reversed" {
  var rng = random.new(each(0..40))
  stairs = surface(8, 1 + rng.below(2), (s, t) => point((4.0 * s).floor(), t, (4.0 * s).ceil()))
  share = 0.3 * rng.float()
  holed =
    each(torus(), cone(30), cylinder(12), first_cube(2), stairs).filter(_ => not rng.chance(share))
  at = rng.below(holed.size)
  faces =
    repair(each(scrambled(holed, edit rng), holed[..at] + inverted(holed[at..])), 1e-5).mesh.faces
  for edge, sharing in faces_by_edge(faces) {
    [one, other] = sharing else continue
    expect runs_along(faces[one], edge) != runs_along(faces[other], edge)
  }
}

test "a convex solid has no contact, though two level faces are all that join its halves" (
  seed: u32,
) {
  var rng = random.new(seed)
  (a, b, c, d) = (flat(0.0, -1.0), flat(0.0, 1.0), flat(2.0, 0.0), point(1.0, 0.0, -2.0))
  half: List<Triangle> = [[a, c, b], [a, d, c], [b, c, d]]
  soup = scrambled(exported(half + moved(half, p => point(-p.x, -p.y, p.z)), edit rng), edit rng)
  filled = repair_and_fill(soup, 0.01, any_length)
  expect filled.report.is_clean() and (volume(filled.mesh.triangles()) - 4.0).abs() < 1e-3
}
