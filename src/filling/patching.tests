import math { tau }
import random { Rng }
import ../space/geometry { Point }
import ./contour { area_vector }

fn contour_of(points: [Point]) -> Contour {
  Contour(List<Size>.filled_by(points.size, at => at), points, 1e-6)
}

fn normal_of(face: Face, points: [Point]) -> Point {
  (points[face[1]] - points[face[0]]).cross(points[face[2]] - points[face[0]]) * 0.5
}

// Lists the area of every patch between two corners.
fn all_areas(from: Size, to: Size, points: [Point], banned: [(Size, Size)]) -> List<F64> {
  if to == from + 1 { return [0.0] }
  if to - from < points.size - 1 and banned.has((from, to)) { return [] }
  var areas = List<F64>()
  for apex in from + 1..to {
    for left in all_areas(from, apex, points, banned) {
      for right in all_areas(apex, to, points, banned) {
        areas.push(left + right + normal_of([from, apex, to], points).length())
      }
    }
  }

  areas
}

test "a bent hole gets the least of all its allowed patches" {
  var rng = random.new(each(0..300))
  count = 4 + rng.below(6)
  points = List.filled_by(count, _ => Point { x: rng.float(), y: rng.float(), z: rng.float() })
  banned = List<(Size, Size)>.filled_by(rng.below(40), _ => (rng.below(count), rng.below(count)))
  faces = faces_for(contour_of(points), (a, b) => not banned.has((min(a, b), max(a, b))))
  if all_areas(0, count - 1, points, banned).min_by(area => area) is some(least) {
    expect faces is some(found)
      and (found.sum(face => normal_of(face, points).length()) - least).abs() < 1e-12
  } else {
    expect faces is none
  }
}

// A spiky outline in the plane z = 0, each of whose sides is cut into `steps` edges.
fn star(spikes: Int, steps: Int, edit rng: Rng) -> List<Point> {
  tips = List.filled_by(spikes, at => {
    angle = tau * F64(at) / F64(spikes)
    Point { x: angle.cos(), y: angle.sin(), z: 0.0 } * (0.1 + rng.float())
  })

  List.filled_by(spikes * steps, at => {
    tips[at / steps].mix(tips[(at / steps + 1) % spikes], F64(at % steps) / F64(steps))
  })
}

fn expect_covered(points: [Point]) {
  faces = faces_for(contour_of(points), (_, _) => true) else panic("there's no patch")
  expect faces.size == points.size - 2
  expect faces.all(face => normal_of(face, points).z > 0.0)
  expect (faces.sum(face => normal_of(face, points).z) - area_vector(points).z).abs() < 1e-9
}

test "a flat hole is covered once, even if it's concave and has corners in a line" (seed: u32) {
  var rng = random.new(seed)
  expect_covered(star(3 + rng.below(20), 1 + rng.below(4), edit rng))
}

test "a flat loop that crosses itself has no patch" {
  points = [(0.0, 0.0), (3.0, 0.0), (0.0, 1.0), (1.0, 1.0)].map(((x, y)) => Point { x, y, z: 0.0 })
  expect faces_for(contour_of(points), (_, _) => true) is none
}

test "a long flat hole is covered once" {
  var rng = random.new(each(0..40))
  (spikes, steps) = each((3, 80), (12, 25), (300, 1))
  expect_covered(star(spikes, steps, edit rng))
}

test "so is a spiral" {
  arm = List.filled_by(200, at => {
    Point { x: (0.2 * F64(at)).cos(), y: (0.2 * F64(at)).sin(), z: 0.0 } * (20.0 + F64(at))
  })

  expect_covered(arm + arm.reversed().map(point => point * 0.95))
}

test "a long hole that's gently bent isn't folded, and gets no edge that's banned" {
  var rng = random.new(each(0..20))
  points = star(12, 25, edit rng).map(point => Point { ..point, z: 0.001 * point.length_squared() })
  faces = faces_for(contour_of(points), (a, b) => (a + b) % 20 != 0) else panic("there's no patch")
  expect faces.size == 298
  expect (faces.sum(face => normal_of(face, points).z.abs()) - area_vector(points).z).abs() < 1e-12
  expect faces.all(([a, b, c]) => [a + b, b + c, c + a].all(sum => sum % 20 != 0))
}

test "a long tangle is filled too" {
  var rng = random.new(each(0..10))
  points = List.filled_by(300, _ => Point { x: rng.float(), y: rng.float(), z: rng.float() })
  expect faces_for(contour_of(points), (_, _) => true)?.size == 298
}

test "a crease comes back sharp in a hole of 100 edges" {
  corners = [(0, 0, 1), (1, 0, 1), (1, 0, 0), (1, 1, 0), (1, 1, 1), (0, 1, 1)].map(
    ((x, y, z)) => Point { x: F64(x), y: F64(y), z: F64(z) }
  )
  var points = List<Point>()
  for at, steps in [1, 1, 48, 1, 1, 48] {
    points += List.filled_by(
      steps,
      step => corners[at].mix(corners[(at + 1) % 6], F64(step) / F64(steps)),
    )
  }

  faces = faces_for(contour_of(points), (a, b) => not [(0, 2), (50, 52)].has((a, b)))
    else panic("there's no patch")
  expect (faces.sum(face => normal_of(face, points).length()) - 2.0).abs() < 1e-9
}
