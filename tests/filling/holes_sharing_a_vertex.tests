// Holes that touch other borders at vertices.

import mend { Triangle, point, repair_and_fill }
import random { Rng }
import ../helpers/measures { area }
import ../helpers/shapes {
  any_length, cone, cube, cylinder, exported, flat, grid, moved, open_box, scrambled, torus, volume,
}

fn share_an_edge(one: Triangle, other: Triangle) -> Bool {
  one.count(corner => other.has(corner)) == 2
}

// Each missing triangle has to come back as a patch of its own.
fn expect_restored(soup: [Triangle], whole: [Triangle]) {
  filled = repair_and_fill(soup, 1e-5, any_length)
  expect filled.patches.map(patch => patch.faces.size) == List.filled(whole.size - soup.size, 1)
  expect filled.report.is_clean() and (volume(filled.mesh.triangles()) - volume(whole)).abs() < 1e-9
}

test "three holes around a face are each filled" {
  whole = torus()
  id = each(0..400)
  var rng = random.new(id)
  holed = whole.filter(triangle => not share_an_edge(triangle, whole[id]))
  for soup in [holed, scrambled(holed, edit rng)] {
    filled = repair_and_fill(soup, 0.01, any_length)
    expect filled.patches.map(patch => patch.faces) == [[397], [398], [399]]
    expect filled.report.is_clean()
      and (volume(filled.mesh.triangles()) - volume(whole)).abs() < 1e-9
  }
}

// Removes random triangles, no two of which share an edge.
fn pierced(whole: [Triangle], edit rng: Rng) -> List<Triangle> {
  var missing = List<Triangle>()
  for _ in 0..rng.below(whole.size) {
    triangle = whole[rng.below(whole.size)]
    if not missing.any(other => share_an_edge(triangle, other)) { missing.push(triangle) }
  }

  whole.filter(triangle => not missing.has(triangle))
}

test "any number of missing triangles that share no edge come back" {
  var rng = random.new(each(0..60))
  whole = each(
    torus(),
    cube(flat(0.0, 0.0), 4.0),
    cube(flat(0.0, 0.0), 4.0, [4; 6]),
    cone(60),
    moved(cone(60), p => point(p.x, p.y, p.z / 20.0)),
    cylinder(24),
  )
  expect_restored(scrambled(pierced(whole, edit rng), edit rng), whole)
}

test "so does every second triangle, in a band round a torus or all over it" {
  whole = torus()
  quads = each(10, 200)
  var rng = random.new(each(0..5))
  soup = List.filled_by(quads, quad => whole[2 * quad]) + whole[2 * quads..]
  expect_restored(scrambled(soup, edit rng), whole)
}

test "holes around a face of a sheet are filled, even where they touch its rim" (seed: u32) {
  var rng = random.new(seed)
  sheet = grid(flat(0.0, 0.0), flat(3.0, 0.0), flat(0.0, 3.0), 3)
  soup = sheet.filter(triangle => not share_an_edge(triangle, sheet[8]))
  filled = repair_and_fill(scrambled(exported(soup, edit rng), edit rng), 0.01, any_length)
  expect filled.patches.size == 3 and filled.why_open == [:flat_rim]
  expect (area(filled.mesh.triangles()) - 9.0).abs() < 1e-4
}

test "bowls that touch in a ring are each filled, and the gap between them isn't" (seed: u32) {
  var rng = random.new(seed)

  // They touch along their upright edges, unless they narrow toward the bottom.
  taper = each(0.0, 0.5)
  bowl =
    moved(open_box(point(-1.0, -1.0, -2.0), 2.0), p => p + flat(p.x, p.y) * (p.z * taper / 2.0))
  soup = [flat(2.0, 0.0), flat(0.0, 2.0), flat(-2.0, 0.0), flat(0.0, -2.0)].flat_map(
    place => moved(bowl, p => p + place)
  )
  filled = repair_and_fill(scrambled(exported(soup, edit rng), edit rng), 0.01, any_length)
  expect filled.patches.size == 4 and filled.why_open.is_empty()
  expect (volume(filled.mesh.triangles()) - 4.0 * volume(bowl)).abs() < 1e-3
}

test "a hole is filled though a fin's border joins two of its corners" (seed: u32) {
  var rng = random.new(seed)
  (a, b, c, d) = (flat(0.0, 0.0), flat(6.0, 0.0), flat(0.0, 6.0), point(0.0, 0.0, 6.0))
  soup: List<Triangle> = [[a, c, b], [a, b, d], [a, b, point(3.0, -6.0, -6.0)]]
  filled = repair_and_fill(scrambled(soup, edit rng), 0.01, any_length)
  expect filled.patches.size == 1 and filled.why_open == [:not_a_loop]
}
