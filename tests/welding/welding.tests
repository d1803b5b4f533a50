// Merging nearby corners.

import mend { InvalidDistance, point, repair }
import random
import ../helpers/shapes { flat, jittered, tile, unit_cube }

test "no triangles make an empty mesh" {
  mended = repair([], 0.1)
  expect mended.mesh.vertices.is_empty()
    and mended.mesh.faces.is_empty()
    and mended.fates.is_empty()
}

test "a distance that's negative or isn't finite is refused" {
  expect repair(unit_cube(), each(-1e-9, F64.nan(), F64.infinity())) fails InvalidDistance { .. }
}

test "corners that almost match become one vertex" (seed: u32) {
  var rng = random.new(seed)
  mesh = repair(jittered(unit_cube(), 0.005, edit rng), 0.01).mesh
  expect mesh.vertices.size == 8 and mesh.faces.size == 12
}

test "a dropped triangle has a reason, and leaves no vertex behind" {
  bad = each(F64.nan(), F64.infinity(), -F64.infinity())
  var triangles = tile(0.0, 0.0, 1.0, 1.0)
  triangles.insert(0, [flat(0.01, 0.0), point(1.0, 0.0, bad), flat(7.0, 7.0)])
  triangles.push([flat(5.0, 5.0), flat(5.01, 5.0), flat(5.0, 6.0)])
  triangles.push([flat(0.0, 1.01), flat(1.0, 1.0), flat(0.0, 0.0)])

  mended = repair(triangles, 0.1)
  expect mended.fates
    == [:dropped(:not_finite), :kept(0), :kept(1), :dropped(:collapsed), :dropped(:duplicate_of(2))]
  expect mended.sources == [1, 2]
  expect mended.mesh.vertices.size == 4 and mended.mesh.triangles() == tile(0.0, 0.0, 1.0, 1.0)
}
