// Solids that touch along an edge.

import mend { Point, Triangle, point, repair }
import ./shapes { cube, flat, inverted, volume }

// The ends of the edge that the two cubes have in common.
const bottom = flat(10.0, 10.0)
const top = point(10.0, 10.0, 10.0)

// Cuts the triangle that runs up the common edge in two, from its third corner to `middle`.
fn cut_at(solid: [Triangle], middle: Point) -> List<Triangle> {
  var triangles = List<Triangle>()
  for triangle in solid {
    if triangle.find(bottom) is some(at) and triangle[(at + 1) % 3] == top {
      triangles += [[bottom, middle, triangle[(at + 2) % 3]], [middle, top, triangle[(at + 2) % 3]]]
    } else {
      triangles.push(triangle)
    }
  }

  triangles
}

test "two cubes that are cracked at the same place on their common edge both face outward" {
  (middle, is_reversed) = (point(10.001, 10.0, 5.0), each(false, true))
  (a, b) = (cut_at(cube(flat(0.0, 0.0), 10.0), middle), cut_at(cube(bottom, 10.0), middle))
  mended = repair(a + if is_reversed { inverted(b) } else { b }, 0.01)
  expect mended.fates.count(fate => fate is :kept(_)) == 24
  expect mended.fates.count(fate => fate is :split(_)) == 2
  expect mended.mesh.vertices.size == 15
  expect mended.flipped == List.filled(14, false) + List.filled(14, is_reversed)
  expect (volume(mended.mesh.triangles()) - 2000.0).abs() < 0.1

  expect "{mended.report}" == "0 open borders, 2 overshared edges, 0 one-sided pieces"
  for end in [bottom, top] {
    expect mended.report.overshared_edges.any(edge => {
      ends = edge.vertices.map(vertex => mended.mesh.vertices[vertex])
      ends.has(middle) and ends.has(end) and edge.faces.size == 4
    })
  }
}
