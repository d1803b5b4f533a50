// Holes that are partly narrower than the welding distance, and the fins that look like them.

import mend { Triangle, point, repair }
import random { Rng }
import ../helpers/measures { smallest_gap, vertices_of }
import ../helpers/shapes {
  block, circle, cone, cracked, cylinder, exported, flat, jittered, moved, scrambled, surface,
}

fn large_cone() -> List<Triangle> { moved(cone(200), p => p * 10.0) }

test "a cone with five triangles missing has only holes" {
  var soup = large_cone()
  for id in [392, 391, 354, 194, 154] { _ = soup.remove(id) }
  report = repair(soup, 0.05).report
  expect not report.borders.is_empty()
  expect report.overshared_edges.is_empty() and report.one_sided_pieces.is_empty()
}

test "the whole cone comes back as it was" {
  mended = repair(large_cone(), each(0.05, 0.25))
  expect mended.mesh.triangles() == large_cone() and mended.report.is_clean()
}

test "a fin is joined to the edge of a cube" {
  fin = [point(10.001, 10.0, 2.0), point(10.001, 10.0, 8.0), point(20.0, 20.0, 5.0)]
  mended = repair(block() + [fin], 0.01)
  expect mended.fates[..12].count(fate => fate is :split(_)) == 2 and mended.fates[12] is :kept(_)
  expect (mended.mesh.vertices.size, mended.mesh.faces.size) == (11, 17)
  expect mended.report.borders.size == 1
  expect mended.report.overshared_edges is [edge]
    and edge.faces.size == 3
    and edge.vertices.all(vertex => fin[..2].has(mended.mesh.vertices[vertex]))
}

// A cone whose base is cut into triangles at random, and not as a fan.
fn patchy_cone(sides: Int, edit rng: Rng) -> List<Triangle> {
  var triangles = copy cone(sides)[..sides], rim = circle(sides, 1.0)
  while rim.size > 2 {
    ear = 1 + rng.below(rim.size - 2)
    triangles.push([rim[ear + 1], rim[ear], rim[ear - 1]])
    _ = rim.remove(ear)
  }

  triangles
}

test "a solid whose only damage is missing triangles gets no overshared edge" {
  var rng = random.new(each(0..100))
  solid = each(cone(200), cylinder(128), patchy_cone(100, edit rng))
  reach = (0.1 + 0.85 * rng.float()) * smallest_gap(vertices_of(solid))
  share = 0.4 * rng.float()
  soup = solid.filter(_ => not rng.chance(share))
  expect repair(soup, reach).report.overshared_edges.is_empty()
  expect repair(scrambled(exported(soup, edit rng), edit rng), reach).report.overshared_edges
    .is_empty()
}

test "nor does one that's cracked and jittered too" {
  var rng = random.new(each(0..100))
  model = cracked(cone(100).filter(_ => rng.chance(0.85)), edit rng)
  reach = 0.5 * smallest_gap(vertices_of(model))
  expect repair(jittered(model, 0.4 * reach, edit rng), reach).report.overshared_edges.is_empty()
}

test "a narrow hole is still closed where that does no harm" {
  var soup = large_cone()
  _ = soup.remove(201)
  expect repair(soup, 0.05).report.is_clean()
}

test "a wall is joined to a floor all along, even if their borders touch" (seed: u32) {
  var rng = random.new(seed)
  length = 2.5 * F64(1 + rng.below(4))
  floor = surface(1 + rng.below(4), 2, (s, t) => flat(10.0 * s, 10.0 * t - 5.0))
  wall = surface(1 + rng.below(5), 2, (s, t) => point(length * s, 0.0, 10.0 * t))
  mended = repair(scrambled(exported(floor + wall, edit rng), edit rng), 0.01)
  var joined = 0.0
  for edge in mended.report.overshared_edges {
    [from, to] = edge.vertices
    joined += (mended.mesh.vertices[to] - mended.mesh.vertices[from]).length()
  }

  expect (joined - length).abs() < 0.001
}
