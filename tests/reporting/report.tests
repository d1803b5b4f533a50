// Listing the defects that remain.

import mend { Border, OversharedEdge, point, repair }
import ../helpers/shapes { flat, tile, unit_cube }

test "a closed model has nothing to report" { expect repair(unit_cube(), 0.0).report.is_clean() }

test "a sheet has one border, which follows its winding" {
  report = repair(tile(0.0, 0.0, 1.0, 1.0), 0.0).report
  expect report.borders == [Border { vertices: [0, 1, 2, 3], is_loop: true }]
  expect report.overshared_edges.is_empty() and not report.is_clean()
  expect "{report}" == "1 open border, 0 overshared edges, 0 one-sided pieces"
}

test "borders that touch at a vertex are listed separately" {
  report = repair(tile(0.0, 0.0, 1.0, 1.0) + tile(1.0, 1.0, 2.0, 2.0), 0.0).report
  expect report.borders.map(border => border.vertices) == [[2, 4, 5, 6], [0, 1, 2, 3]]
}

test "a fin makes an overshared edge, and a border that ends there" {
  (a, b, tip) = (flat(0.0, 0.0), point(0.0, 0.0, 1.0), flat(-1.0, -1.0))
  (fin, path) = each(([a, tip, b], [0, 8, 1]), ([b, tip, a], [1, 8, 0]))
  report = repair(unit_cube() + [fin], 0.0).report
  expect report.overshared_edges == [OversharedEdge { vertices: [0, 1], faces: [0, 5, 12] }]
  expect report.borders == [Border { vertices: path.map(id => Size(id)), is_loop: false }]
}
