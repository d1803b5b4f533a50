// Checks that a height map is no slower for having a huge mark where its data is missing.

import mend { Point, Triangle, point }

// A grid of unit squares, whose first two fifths are at the height `mark`.
fn height_map(side: Int, mark: F64) -> List<Triangle> {
  var triangles = List<Triangle>()
  for cell in 0..side * side {
    [a, b, c, d] = [(0, 0), (1, 0), (1, 1), (0, 1)].map(((right, up)) => {
      (i, j) = (cell / side + right, cell % side + up)
      point(F64(i), F64(j), if 5 * i < 2 * side { mark } else { 0.0 })
    }) else panic("a square has four corners")

    triangles += [[a, b, c], [a, c, d]]
  }

  triangles
}

fn seconds_for(soup: [Triangle]) -> F64 {
  start = Clock.monotonic()
  mended = mend.repair(soup, 0.01)
  seconds = (Clock.monotonic() - start).float_seconds()
  if mended.mesh.triangles() != soup
      or "{mended.report}" != "1 open border, 0 overshared edges, 0 one-sided pieces" {
    panic("the map comes back as it was")
  }

  seconds
}

// The map is compared with an ordinary one, so the machine's speed doesn't matter. A busy machine
// can spoil one try, so there are three.
fn is_quick(side: Int, mark: F64) -> Bool {
  for _ in 0..3 {
    (seconds, usual) = (seconds_for(height_map(side, mark)), seconds_for(height_map(side, -9999.0)))
    Console.print("{side} by {side}: {seconds.to_fixed(2)} s, against {usual.to_fixed(2)} s")
    if seconds < 4.0 * usual { return true }
  }

  false
}

// The small map comes first, since it fails much sooner.
fn main() -> u8 {
  if [100, 500].all(side => [-3.4028235e38, 1e20].all(mark => is_quick(side, mark))) {
    0
  } else {
    1
  }
}
