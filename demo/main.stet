// Mends a pyramid that an exporter has damaged, and says what became of each triangle.

import mend { Triangle, point }

fn damaged_pyramid() -> List<Triangle> {
  (a, b) = (point(0.0, 0.0, 0.0), point(2.0, 0.0, 0.0))
  (c, d) = (point(2.0, 2.0, 0.0), point(0.0, 2.0, 0.0))
  (top, halfway) = (point(1.0, 1.0, 1.5), point(1.0, 0.0003, 0.0))
  [
    [a, c, b],
    [a, d, c],
    [a, halfway, top],  // These two meet partway along the first one's edge.
    [halfway, b, top],
    [b, c, point(1.0004, 1.0, 1.4998)],  // This one just misses the top.
    [d, c, top],                         // This one faces inward.
    [c, d, a],                           // This one repeats the second.
    [a, point(0.0002, 0.0, 0.0), top],   // This one has next to no width.
    [d, a, top],
  ]
}

fn main() {
  triangles = damaged_pyramid()
  mended = mend.repair(triangles, 0.001)
  for id, fate in mended.fates { Console.print("triangle {id}: {fate}") }
  for face, is_flipped in mended.flipped {
    if is_flipped { Console.print("face {face} was flipped") }
  }

  Console.print("{mended.mesh.vertices.size} vertices and {mended.mesh.faces.size} faces")
  Console.print("watertight: {mended.report.is_clean()}")

  // A hole is reported, and is only filled if that's asked for.
  holed = mend.repair(triangles[..8], 0.001)
  for border in holed.report.borders {
    Console.print("without triangle 8, a border runs through vertices {border.vertices}")
  }

  for limit in [5.0, 10.0] {
    filled = mend.repair_and_fill(triangles[..8], 0.001, limit)
    for reason in filled.why_open {
      Console.print("at a limit of {limit} it stays, since {reason}")
    }

    for patch in filled.patches {
      Console.print("at a limit of {limit} it gets faces {patch.faces}")
    }
  }
}
