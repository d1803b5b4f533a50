// Cavities whose outer skin is touched by other solids.

import mend { Point, Triangle, point, repair }
import random { Rng }
import ../helpers/shapes { cube, exported, inverted, patchwork, quad }

const axes = [point(1.0, 0.0, 0.0), point(0.0, 1.0, 0.0), point(0.0, 0.0, 1.0)]

fn random_cells(side: Int, edit rng: Rng) -> List<Point> {
  List
    .filled_by(
      side * side * side,
      i => point(F64(i % side), F64(i / side % side), F64(i / side / side)),
    )
    .filter(_ => rng.chance(0.6))
}

// The squares that have a full cell on just one side, facing away from it.
fn boundary(cells: [Point]) -> List<Triangle> {
  var triangles = List<Triangle>()
  for low in cells {
    for at, axis in axes {
      (u, v, high) = (axes[(at + 1) % 3], axes[(at + 2) % 3], low + axis)
      if not cells.has(low - axis) { triangles += quad(low, low + v, low + u + v, low + u) }
      if not cells.has(high) { triangles += quad(high, high + u, high + u + v, high + v) }
    }
  }

  triangles
}

test "no face of a voxel model is flipped" (seed: u32) {
  var rng = random.new(seed)
  var soup = boundary(random_cells(6, edit rng))
  expect not repair(soup, 0.01).flipped.has(true)
  rng.shuffle(edit soup)
  expect not repair(exported(soup, edit rng), 0.01).flipped.has(true)
}

test "among blocks with walls in common, just the inward cubes that are outside are turned" (
  seed: u32,
) {
  var rng = random.new(seed)

  // A wall's two copies are the same, or are cut into triangles in different ways.
  (cells, most, is_rounded) = (random_cells(2, edit rng), each(1, 3), each(false, true))

  // A crack that rounding has widened can stay open beside a common wall, and is then a hole.
  var blocks = cells.flat_map(low => if is_rounded {
    cube(low, 1.0, [1 + rng.below(most); 6])
  } else {
    patchwork(low, point(1.0, 1.0, 1.0), most, edit rng)
  })

  rng.shuffle(edit blocks)
  lows = List.filled_by(8, i => point(F64(i % 2), F64(i / 2 % 2), F64(i / 4)))
  soup = lows.flat_map(low => inverted(cube(low + 0.3, 0.4))) + blocks
  flipped = repair(if is_rounded { exported(soup, edit rng) } else { soup }, 0.001).flipped
  for at, low in lows {
    expect flipped[12 * at..12 * at + 12] == [not cells.has(low); 12]
  }
}

test "a skin encloses its cavity just if it has no hole, whatever its neighbors lack" (seed: u32) {
  var rng = random.new(seed)
  (middle, most) = (point(1.0, 1.0, 1.0), each(1, 3))

  // Nothing covers the skin's top, where its last triangle is.
  neighbors = random_cells(3, edit rng)
    .filter(low => low != middle and low != middle + axes[2])
    .flat_map(low => cube(low, 1.0, [1 + rng.below(most); 6]))
    .filter(triangle => triangle.any(corner => corner.z < 3.0) and rng.chance(0.9))
  skin = cube(middle, 1.0, [1 + rng.below(most); 6])
  has_hole = each(false, true)
  soup = inverted(cube(middle + 0.3, 0.4)) + skin[..skin.size - Int(has_hole)] + neighbors
  expect repair(exported(soup, edit rng), 0.001).flipped[..12] == [has_hole; 12]
}
