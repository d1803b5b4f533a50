// Pieces that touch a wall from within.

import mend { Point, Triangle, point, repair }
import random { Rng }
import ../helpers/shapes { block, cube, exported, flat, inverted, moved, volume }

fn pocketed(x: F64) -> List<Triangle> { block() + inverted(cube(point(x, 6.0, 2.0), 2.0)) }

fn half_turned(soup: [Triangle]) -> List<Triangle> {
  moved(soup, p => point(10.0 - p.x, 10.0 - p.y, p.z))
}

test "a flush pocket is a cavity, before and after half a turn" {
  mended = repair(each(pocketed(0.0), half_turned(pocketed(0.0))), 0.01)
  expect mended.flipped == [false; 24] and mended.report.is_clean()
  expect volume(mended.mesh.triangles()) == 992.0
}

test "a pocket that sticks out is a solid" {
  soup = pocketed(each(-0.1, -2.0))
  mended = repair(each(soup, half_turned(soup)), 0.01)
  expect mended.flipped[12..] == [true; 12]
  expect (volume(mended.mesh.triangles()) - 1008.0).abs() < 1e-9
}

// Expects an inward piece to be kept or turned, whichever way the model lies.
fn expect_cavity(outer: [Triangle], inner: [Triangle], is_cavity: Bool, edit rng: Rng) {
  var piece = inverted(inner)
  rng.shuffle(edit piece)
  var soup = outer + piece
  if each(false, true) { soup = exported(soup, edit rng) }
  mended = repair(soup, 0.01)
  for face, source in mended.sources {
    expect mended.flipped[face] == (source >= outer.size and not is_cavity)
  }
}

test "a pocket at any wall, edge or corner is a cavity unless it sticks out past the distance" (
  seed: u32,
) {
  var rng = random.new(seed)
  (size, (overhang, is_cavity)) =
    (each(10.0, 1000.0), each((0.0, true), (0.005, true), (0.011, false)))
  walls = [-overhang, 0.8 * size + overhang]
  var low = List.filled_by(3, at => {
    if at == 0 or rng.chance(0.3) { walls[rng.below(2)] } else { (0.1 + 0.6 * rng.float()) * size }
  })

  rng.shuffle(edit low)
  pocket = cube(point(low[0], low[1], low[2]), 0.2 * size)
  expect_cavity(cube(flat(0.0, 0.0), size, [1 + rng.below(3); 6]), pocket, is_cavity, edit rng)
}

test "so is a piece that touches all six walls, and one inside it follows the outermost" (
  seed: u32,
) {
  var rng = random.new(seed)
  ring = [point(10.0, 4.0, 5.0), point(4.0, 10.0, 5.0), point(0.0, 4.0, 5.0), point(4.0, 0.0, 5.0)]
  var diamond = List<Triangle>()
  for at, from in ring {
    to = ring[(at + 1) % 4]
    diamond += [[from, to, point(4.0, 5.0, 10.0)], [to, from, point(4.0, 5.0, 0.0)]]
  }

  outer = block()
  expect_cavity(outer, diamond, true, edit rng)
  rattle = cube(point(4.0, 4.0, 4.0), 1.0) + inverted(diamond) + outer
  expect repair(each(rattle, inverted(rattle)), 0.01).mesh.triangles() == rattle
}

test "a pocket is flush at a distance of 0, at any size" {
  scale = F64(1).ldexp(each(-900, 0, 900))
  soup = moved(
    each(pocketed(0.0), half_turned(pocketed(0.0))),
    p => point(p.x + p.y / 3.0, p.y, p.z) * scale,
  )
  expect not repair(soup, 0.0).flipped.has(true)
}
