import random
import vectors { vec3 }

fn along_x(xs: [F64]) -> List<Point> { xs.map(x => vec3(x, 0.0, 0.0)) }

test "a long chain of near neighbors isn't pulled together" {
  corners = along_x(List.filled_by(1000, i => F64(i) * 0.75))
  merged = merge_corners(corners, 1.0)
  expect merged.vertices.size == 500
  for id, corner in corners {
    expect (merged.vertices[merged.vertex_of[id]].x - corner.x).abs() <= 1.0
  }
}

test "a corner goes to the nearest vertex, or to the earlier one in a tie" {
  expect merge_corners(along_x([0.0, 1.0, 1.5, 1.0, 0.75]), 1.0).vertex_of == [0, 1, 1, 1, 0]
}

test "corners that are exactly the welding distance apart are merged" {
  expect merge_corners(along_x([0.0, 1.0, -1.0 - F64.epsilon()]), 1.0).vertex_of == [0, 0, 1]
}

test "a distance of zero merges only equal corners" {
  expect merge_corners(along_x([0.0, -0.0, 5e-324, 1e-200, 1e-200]), 0.0).vertex_of
    == [0, 0, 1, 2, 2]
}

// Compares every corner with every vertex.
fn plain_merge(corners: [Point], reach: F64) -> MergedCorners {
  var vertices = List<Point>()
  for corner in corners {
    if vertices.all(vertex => (vertex - corner).length() > reach) { vertices.push(corner) }
  }

  vertex_of: List<Size> =
    corners.filter_map(corner => vertices.find_min_by(vertex => (vertex - corner).length()))
  MergedCorners { vertices, vertex_of }
}

test "welding agrees with a plain version at any scale" (seed: u32, count: u8, quarters: u8) {
  var rng = random.new(seed)
  corners =
    List.filled_by(count, _ => vec3(F64(rng.below(9)), F64(rng.below(9)), F64(rng.below(4))))
  reach = F64(quarters % 16) / 4.0
  scale = F64(1).ldexp(each(-900, 0, 900))
  merged = merge_corners(corners.map(corner => corner * scale), reach * scale)
  expected = plain_merge(corners, reach)
  expect merged.vertex_of == expected.vertex_of
  expect merged.vertices == expected.vertices.map(vertex => vertex * scale)
}
