// Pieces that touch a wall from within.

import mend { Point, Triangle, point, repair }
import ./shapes { cube, flat, inverted, moved, volume }

fn pocketed(x: F64) -> List<Triangle> {
  cube(flat(0.0, 0.0), 10.0) + inverted(cube(point(x, 6.0, 2.0), 2.0))
}

fn half_turned(soup: [Triangle]) -> List<Triangle> {
  moved(soup, p => point(10.0 - p.x, 10.0 - p.y, p.z))
}

test "a flush pocket is a cavity, before and after half a turn" {
  mended = repair(each(pocketed(0.0), half_turned(pocketed(0.0))), 0.01)
  expect mended.flipped == [false; 24] and mended.report.is_clean()
  expect volume(mended.mesh.triangles()) == 992.0
}

test "a pocket that sticks out is a solid" {
  soup = pocketed(each(-0.1, -2.0))
  mended = repair(each(soup, half_turned(soup)), 0.01)
  expect mended.flipped[12..] == [true; 12]
  expect (volume(mended.mesh.triangles()) - 1008.0).abs() < 1e-9
}
