import random
import vectors { vec3 }

fn tree_of(points: [Point]) -> PointTree {
  PointTree(List.filled_by(points.size, id => Entry { point: points[id], id }))
}

fn PointTree.visited(self, center: Point, reach: F64) -> List<Size> {
  var ids = List<Size>()
  @search(bounds => bounds.is_near(Bounds.at(center), reach), entry => ids.push(entry.id))
  ids
}

test "a search visits each nearby point once" (seed: u32, count: u8, reach: u8) {
  var rng = random.new(seed)
  points = List.filled_by(count, _ => vec3(F64(rng.below(9)), F64(rng.below(9)), rng.float()))
  center = vec3(4.0, 3.0, 0.5)
  visited = tree_of(points).visited(center, F64(reach % 6))
  for id, point in points {
    if (point - center).length() <= F64(reach % 6) { expect visited.count(seen => seen == id) == 1 }
  }
}

test "a search passes over distant points" {
  tree = tree_of(List.filled_by(5000, i => vec3(F64(i), 0.0, 0.0)))
  expect tree.visited(vec3(77.0, 0.0, 0.0), 1.0).size <= 2 * leaf_size
}

test "points can be equal, one float apart or at the ends of the range" {
  (a, b) = each(
    (1.0, 1.0),
    (1.0 + F64.epsilon(), 1.0 + 2.0 * F64.epsilon()),
    (5e-324, 1e-323),
    (-F64.max_value(), F64.max_value()),
  )

  tree = tree_of(List.filled_by(100, i => vec3(if i % 2 == 0 { a } else { b }, 0.0, 0.0)))
  expect tree.visited(vec3(a, 0.0, 0.0), 0.0).size == if a == b { 100 } else { 50 }
}

test "a lopsided tree finds every point" {
  points = List.filled_by(2000, i => vec3(F64(1).ldexp(i - 1000), 0.0, 0.0))
  expect tree_of(points).visited(points[0], F64.max_value()).size == 2000
}
