// Cavities, and the solids that only look like them.

import mend { Triangle, point, repair }
import random
import ../helpers/shapes { block, cube, inverted, moved, torus, volume }

fn centered_cube(size: F64, rows: Int = 1) -> List<Triangle> {
  cube(point(size, size, size) / -2.0, size, [rows; 6])
}

test "a cavity keeps facing inward, even if the whole object is inside out" {
  // With 16 rows, the ray from the cavity goes exactly through a vertex.
  shells = centered_cube(4.0, each(1, 3, 16)) + inverted(centered_cube(2.0))
  scale = each(1.0, 1e-200, 1e200)
  hollow = moved(shells, corner => corner * scale)
  expect repair(each(hollow, inverted(hollow)), 0.0).mesh.triangles() == hollow
}

test "a stray face in a cavity follows the others" {
  (outer, inner) = (centered_cube(4.0), centered_cube(2.0))
  soup = outer + inner[..1] + inverted(inner[1..])
  expect repair(soup, 0.0).mesh.triangles() == outer + inverted(inner)
}

test "a solid inside another keeps facing outward" {
  solids = centered_cube(2.0) + centered_cube(4.0)
  expect repair(each(solids, inverted(solids)), 0.0).mesh.triangles() == solids
}

test "a solid in a cavity follows the outermost piece, in any order" (seed: u8) {
  var rng = random.new(seed)
  var shells = [centered_cube(1.0), inverted(centered_cube(2.0)), centered_cube(4.0)]
  rng.shuffle(edit shells)
  rattle = shells[0] + shells[1] + shells[2]
  expect repair(each(rattle, inverted(rattle)), 0.0).mesh.triangles() == rattle
}

test "a piece inside two that overlap follows the larger" {
  (large, other) = (block(), cube(point(5.0, 5.0, 5.0), 8.0))
  small = inverted(cube(point(6.0, 6.0, 6.0), 2.0))
  (soup, turned, expected) = each(
    (large + inverted(other) + small, [false, true, false], 1504.0),
    (inverted(large) + other + small, [true, false, true], 1520.0),
  )

  mended = repair(soup, 0.01)
  expect mended.flipped == turned.flat_map(is_turned => [is_turned; 12])
  expect volume(mended.mesh.triangles()) == expected
}

test "a solid that's only inside another's bounding box isn't a cavity" {
  leaning = moved(centered_cube(4.0), p => point(p.x + 3.0 * p.y, p.y, p.z))
  small = cube(point(each(-6.0, 5.0), 0.0, 0.0), 0.5)
  expect repair(leaning + inverted(small), 0.0).mesh.triangles() == leaning + small
}

test "a solid that sticks out of another isn't a cavity" {
  (large, peg) = (centered_cube(4.0), cube(point(1.5, 0.1, 0.2), 1.0))
  expect repair(large + inverted(peg), 0.0).mesh.triangles() == large + peg
}

// A ball of radius 4. Its faces are all more than 3.7 from its center.
fn ball() -> List<Triangle> { moved(centered_cube(2.0, 4), p => p * (4.0 / p.length())) }

test "a solid that sticks out of a ball, but not out of its box, isn't a cavity" {
  peg = cube(point(1.5, 1.5, 1.5), 1.5)
  soup = each(inverted(ball()) + peg, ball() + inverted(peg))
  expect repair(soup, 0.0).mesh.triangles() == ball() + peg
}

test "a piece is only a cavity if all of it is inside, whichever face comes first" (seed: u32) {
  var rng = random.new(seed)
  var small = cube(point(rng.float(), rng.float(), rng.float()) * 6.0 - 3.5, 1.0)
  rng.shuffle(edit small)
  corners = small.flat_map(triangle => triangle)
  soup = ball() + inverted(small)
  faces = repair(each(soup, inverted(soup)), 0.0).mesh.triangles()
  if corners.all(corner => corner.length() < 3.7) { expect faces == soup }
  if corners.any(corner => corner.length() > 4.0) { expect faces == ball() + small }
}

test "a bar across a ring isn't a cavity, though all its corners are inside" {
  ring = torus(5.0, columns: 16, rows: 8)
  bar = moved(centered_cube(0.5), p => point(20.0 * p.x, p.y, p.z))
  expect repair(ring + inverted(bar), 1e-9).flipped[ring.size..] == [true; 12]
}

test "a cavity may touch the outside at a vertex" {
  spike = moved(centered_cube(2.0), p => if p == point(1.0, 1.0, 1.0) { p * 2.0 } else { p })
  hollow = centered_cube(4.0) + inverted(spike)
  expect repair(each(hollow, inverted(hollow)), 0.0).mesh.triangles() == hollow
}

// A block, and four that each touch one of its top edges.
fn crowned_block() -> List<Triangle> {
  [(-10.0, 0.0), (10.0, 0.0), (0.0, 10.0), (0.0, -10.0)].flat_map(((x, y)) => block(x, y, 10.0))
    + block()
}

test "a cavity is kept though other solids touch its skin all round" {
  mended = repair(crowned_block() + inverted(cube(point(3.0, 3.0, 3.0), 4.0)), 0.01)
  expect mended.flipped == [false; 72] and volume(mended.mesh.triangles()) == 4936.0
  expect "{mended.report}" == "0 open borders, 8 overshared edges, 0 one-sided pieces"
}

test "an inward solid beside that skin is turned outward" {
  solid = cube(point(each(30.0, 13.0, -7.0), 3.0, 3.0), 4.0)
  expect repair(crowned_block() + inverted(solid), 0.01).mesh.triangles() == crowned_block() + solid
}

test "a cavity is kept though its skin has a wall in common with another" {
  soup = block() + inverted(cube(point(3.0, 3.0, 3.0), 4.0)) + block(0.0, 0.0, 10.0)
  expect not repair(soup, 0.01).flipped.has(true)
}
