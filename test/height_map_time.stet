// Checks that a height map is no slower for having a huge mark where its data is missing.

import mend { Mended, Triangle, point }
import ./timing

// A grid of unit squares, whose first two fifths are at the height `mark`.
fn height_map(side: Int, mark: F64) -> List<Triangle> {
  var triangles = List<Triangle>()
  for cell in 0..side * side {
    [a, b, c, d] = [(0, 0), (1, 0), (1, 1), (0, 1)].map(((right, up)) => {
      (i, j) = (cell / side + right, cell % side + up)
      point(F64(i), F64(j), if 5 * i < 2 * side { mark } else { 0.0 })
    }) else panic("a square has four corners")

    triangles += [[a, b, c], [a, c, d]]
  }

  triangles
}

fn check_unchanged(soup: [Triangle], mended: Mended) {
  if mended.mesh.triangles() != soup
      or "{mended.report}" != "1 open border, 0 overshared edges, 0 one-sided pieces" {
    panic("the map comes back as it was")
  }
}

fn is_quick_with_mark(side: Int, mark: F64) -> Bool {
  (marked, usual) = (height_map(side, mark), height_map(side, -9999.0))
  timing.is_quick("{side} by {side}", marked, usual, 0.01, max_ratio: 4.0, check: check_unchanged)
}

// The small map comes first, since it fails much sooner.
fn main() -> u8 {
  if [100, 500].all(side => [-3.4028235e38, 1e20].all(mark => is_quick_with_mark(side, mark))) {
    0
  } else {
    1
  }
}
