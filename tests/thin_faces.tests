import mend { Triangle, point, repair }
import random
import ./shapes { cone, cracked, flat, jittered, moved, unit_cube, volume }

test "a sound model is unchanged, even where its faces are thinner than the welding distance" {
  expect repair(cone(200), each(0.001, 0.01, 0.03)).mesh.triangles() == cone(200)
}

test "a triangle with no area that plugs a T-junction is replaced by a split" {
  var soup = moved(unit_cube(), p => point(0.7 * p.x + 0.1 * p.z, p.y - 0.3 * p.z, 0.9 * p.z) + 0.1)
  [a, b, c] = soup.remove(0)
  stop = a.mix(b, 0.3)
  soup += [[a, stop, c], [stop, b, c], [a, b, stop]]
  mended = repair(soup, 1e-9)
  expect mended.fates[13] == :dropped(:collapsed)
  expect mended.report.is_clean() and mended.mesh.faces.size == 14
}

test "a stray sliver along an edge is dropped" {
  mended = repair(unit_cube() + [[flat(0.0, 0.0), flat(1.0, 0.0), flat(0.5, -0.005)]], 0.01)
  expect mended.fates[12] == :dropped(:collapsed) and mended.report.is_clean()
}

test "cracks among thin faces are closed" (seed: u32) {
  var rng = random.new(seed)
  reach = each(0.0001, 0.001, 0.01)
  model = cracked(cone(60), edit rng)
  mended = repair(jittered(model, reach / 10.0, edit rng), reach)
  expect (volume(mended.mesh.triangles()) - volume(cone(60))).abs() < reach

  // Welding has to merge even distinct vertices if they're near, and that can pinch the surface.
  if not has_near_vertices(model, 1.2 * reach) { expect mended.report.is_clean() }
}

fn has_near_vertices(model: [Triangle], reach: F64) -> Bool {
  vertices = repair(model, 1e-12).mesh.vertices
  vertices.any(a => vertices.any(b => a != b and (a - b).length() <= reach))
}

test "cracks that run within the welding distance of each other are closed separately" {
  var rng = random.new(each(0..12))
  expect repair(jittered(cracked(cone(200), edit rng), 0.0001, edit rng), 0.001).report.is_clean()
}

test "the two sides of a sharp rim aren't stitched together" {
  var rng = random.new(599162391)
  expect repair(jittered(cracked(cone(60), edit rng), 0.001, edit rng), 0.01).report.is_clean()
}
