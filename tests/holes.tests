// Holes that are partly narrower than the welding distance, and the fins that look like them.

import mend { Triangle, point, repair }
import ./shapes { cone, cube, flat, moved }

fn large_cone() -> List<Triangle> { moved(cone(200), p => p * 10.0) }

test "a cone with five triangles missing has only holes" {
  var soup = large_cone()
  for id in [392, 391, 354, 194, 154] { _ = soup.remove(id) }
  report = repair(soup, 0.05).report
  expect not report.borders.is_empty()
  expect report.overshared_edges.is_empty() and report.one_sided_pieces.is_empty()
}

test "the whole cone comes back as it was" {
  mended = repair(large_cone(), each(0.05, 0.25))
  expect mended.mesh.triangles() == large_cone() and mended.report.is_clean()
}

test "a fin is joined to the edge of a cube" {
  fin = [point(10.001, 10.0, 2.0), point(10.001, 10.0, 8.0), point(20.0, 20.0, 5.0)]
  mended = repair(cube(flat(0.0, 0.0), 10.0) + [fin], 0.01)
  expect mended.fates[..12].count(fate => fate is :split(_)) == 2 and mended.fates[12] is :kept(_)
  expect (mended.mesh.vertices.size, mended.mesh.faces.size) == (11, 17)
  expect mended.report.borders.size == 1
  expect mended.report.overshared_edges is [edge]
    and edge.faces.size == 3
    and edge.vertices.all(vertex => fin[..2].has(mended.mesh.vertices[vertex]))
}
