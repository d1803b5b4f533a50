// Solids that touch along an edge where holes have left just two faces, and sheets that look alike.

import math { pi, tau }
import mend { Triangle, point, repair, repair_and_fill }
import ./shapes { cube, flat, inverted, surface, tile }

const any_length = F64.infinity()

// Two cubes that touch along the line where x and y are both 10.
fn first_cube(rows: Int = 1) -> List<Triangle> { cube(flat(0.0, 0.0), 10.0, [rows; 6]) }
fn second_cube(rows: Int = 1) -> List<Triangle> { cube(flat(10.0, 10.0), 10.0, [rows; 6]) }

// Removes the triangle in the plane x = 10 that runs along that line at a height of 4.5.
fn notched(solid: [Triangle]) -> List<Triangle> {
  solid.filter(triangle => {
    ends = triangle.filter(corner => corner.y == 10.0)
    not (triangle.all(corner => corner.x == 10.0)
      and ends.any(end => end.z < 4.5)
      and ends.any(end => end.z > 4.5))
  })
}

test "two cubes that each lack a triangle where they touch aren't flipped" {
  (rows, count) = each((1, 22), (10, 2398))
  soup = notched(first_cube(rows)) + notched(second_cube(rows))
  mended = repair(soup, 0.01)
  expect soup.size == count and mended.mesh.triangles() == soup
  expect mended.report.one_sided_pieces.is_empty()

  filled = repair_and_fill(soup, 0.01, any_length)
  expect filled.mesh.triangles() == soup and Set.of(filled.why_open).keys() == [:no_patch]
}

test "no patch joins them if one is inside out" {
  soup = notched(first_cube()) + inverted(notched(second_cube()))
  filled = repair_and_fill(soup, 0.01, any_length)
  expect filled.patches.is_empty() and Set.of(filled.why_open).keys() == [:no_patch]
}

test "a strip that's partly reversed is still one piece" {
  strip = [0.0, 1.0, 2.0, 3.0, 4.0].flat_map(x => tile(x, 0.0, x + 1.0, 1.0))
  expect repair(strip[..6] + inverted(strip[6..]), 0.01).mesh.triangles() == strip
}

test "a Möbius strip that's one square wide is still one-sided" {
  strip = surface(each(4, 7, 24), 1, (s, t) => {
    radius = 5.0 + (t - 0.5) * (pi * s).cos()
    point(radius * (tau * s).cos(), radius * (tau * s).sin(), (t - 0.5) * (pi * s).sin())
  })

  mended = repair(strip, 0.01)
  expect mended.report.one_sided_pieces is [piece] and piece.faces.size == strip.size
  expect not mended.flipped.has(true)
}
