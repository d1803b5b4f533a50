// Times repair on large soups, including shapes that are hard on a spatial search.

import math { tau }
import mend { Point, Triangle, point }
import random

const weld_distance = 1e-7

// A cube whose sides are grids of different sizes, so that they meet in T-junctions.
fn cube(low: Point, size: F64, rows: Int) -> List<Triangle> {
  axes = [point(size, 0.0, 0.0), point(0.0, size, 0.0), point(0.0, 0.0, size)]
  var triangles = List<Triangle>()
  for axis in 0..3 {
    count = rows + axis
    (u, v) = (axes[(axis + 1) % 3] / F64(count), axes[(axis + 2) % 3] / F64(count))
    for origin in [low, low + axes[axis]] {
      for cell in 0..count * count {
        at = origin + u * F64(cell / count) + v * F64(cell % count)
        triangles += [[at, at + u, at + u + v], [at, at + u + v, at + v]]
      }
    }
  }

  triangles
}

// Moves every corner a little, and shuffles the triangles and their windings.
fn damaged(take triangles: List<Triangle>) -> List<Triangle> {
  var rng = random.new(1)
  rng.shuffle(edit triangles)
  for edit triangle in triangles {
    rng.shuffle(edit triangle)
    for edit corner in triangle {
      corner += point(rng.float(), rng.float(), rng.float()) * (weld_distance / 4.0)
    }
  }

  triangles
}

// Cuts every triangle in two, without cutting its neighbor at the same place.
fn cracked(triangles: [Triangle]) -> List<Triangle> {
  var halves = List<Triangle>()
  for [a, b, c] in triangles { halves += [[a, a.mix(b, 0.4), c], [a.mix(b, 0.4), b, c]] }
  halves
}

fn cone(sides: Int) -> List<Triangle> {
  rim = List
    .filled_by(sides, i => tau * F64(i) / F64(sides))
    .map(angle => point(angle.cos(), angle.sin(), 0.0))
  var triangles = List<Triangle>()
  for i in 0..sides {
    triangles.push([rim[i], rim[(i + 1) % sides], point(0.0, 0.0, 1.0)])
  }

  for i in 2..sides { triangles.push([rim[0], rim[i], rim[i - 1]]) }
  triangles
}

// One triangle, with a corner of each of the others along its base.
fn comb(teeth: Int) -> List<Triangle> {
  List<Triangle>.filled_by(teeth, i => [
    point(F64(i), 0.0, 0.0),
    point(F64(i), -1.0, 0.0),
    point(F64(i + 1), 0.0, 0.0),
  ]) + [[point(0.0, 0.0, 0.0), point(F64(teeth), 0.0, 0.0), point(0.0, F64(teeth), 0.0)]]
}

// A block with side * side * side small pieces inside it.
fn foam(side: Int) -> List<Triangle> {
  var triangles = cube(point(-1.0, -1.0, -1.0), F64(side + 1), 200)
  for i in 0..side * side * side {
    triangles += cube(point(F64(i % side), F64(i / side % side), F64(i / side / side)), 0.5, 1)
  }

  triangles
}

// Cubes that touch along their upright edges, like the black squares of a chessboard.
fn checkers(side: Int) -> List<Triangle> {
  var triangles = List<Triangle>()
  for i in 0..side * side {
    (x, y) = (i % side, i / side)
    if (x + y) % 2 == 0 {
      triangles += cube(point(F64(x), F64(y), 0.0), 1.0, 1 + x % 2)
    }
  }

  triangles
}

// An open tube, whose bottom is flat and whose top is wavy.
fn tube(sides: Int, radius: F64) -> List<Triangle> {
  var triangles = List<Triangle>()
  for i in 0..sides {
    [c, d] = [tau * F64(i + 1) / F64(sides), tau * F64(i) / F64(sides)].map(
      angle => point(angle.cos(), angle.sin(), 0.1 + 0.01 * (3.0 * angle).sin()) * radius
    ) else panic("a side has two angles")
    (a, b) = (Point { ..d, z: 0.0 }, Point { ..c, z: 0.0 })
    triangles += [[a, b, c], [a, c, d]]
  }

  triangles
}

// Tubes side by side, whose ends are the longest that get the least area.
fn tubes(count: Int) -> List<Triangle> {
  var triangles = List<Triangle>()
  for i in 0..count {
    at = point(F64(i % 70), F64(i / 70), 0.0)
    for [a, b, c] in tube(100, 0.4) { triangles.push([a + at, b + at, c + at]) }
  }

  triangles
}

fn holed(take triangles: List<Triangle>, kept_share: F64 = 0.95) -> List<Triangle> {
  var rng = random.new(1)
  triangles.retain(_ => rng.chance(kept_share))
  triangles
}

fn time(name: Str, triangles: [Triangle]) {
  start = Clock.monotonic()
  mended = mend.repair(triangles, weld_distance)
  seconds = (Clock.monotonic() - start).float_seconds().to_fixed(2)
  counts = "{triangles.size} triangles, {mended.mesh.faces.size} faces"
  Console.print("{name.pad_end(8)} {seconds} s  {counts}, {mended.report.borders.size} borders")
}

fn time_filling(name: Str, triangles: [Triangle]) {
  start = Clock.monotonic()
  filled = mend.repair_and_fill(triangles, weld_distance, F64.infinity())
  seconds = (Clock.monotonic() - start).float_seconds().to_fixed(2)
  counts = "{triangles.size} triangles, {filled.patches.size} patches"
  Console.print("{name.pad_end(8)} {seconds} s  {counts}, {filled.report.borders.size} borders")
}

fn time_scraps(name: Str, triangles: [Triangle], scrap_size: F64) {
  start = Clock.monotonic()
  mended = mend.repair_without_scraps(triangles, weld_distance, scrap_size)
  seconds = (Clock.monotonic() - start).float_seconds().to_fixed(2)
  dropped = mended.fates.count(fate => fate is :dropped(:scrap))
  Console.print("{name.pad_end(8)} {seconds} s  {triangles.size} triangles, {dropped} in scraps")
}

fn main() {
  origin = point(0.0, 0.0, 0.0)
  time("cube", cube(origin, 1.0, 288))
  time("damaged", damaged(cube(origin, 1.0, 288)))
  time("cracked", damaged(cracked(cube(origin, 1.0, 203))))
  time("cone", cone(100_000))
  time("comb", comb(500_000))
  time("foam", foam(21))
  time("checkers", damaged(checkers(153)))
  time("holed", damaged(holed(checkers(157))))

  Console.print("Without scraps:")
  time_scraps("cube", cube(origin, 1.0, 288), 1.0)
  time_scraps("damaged", damaged(cube(origin, 1.0, 288)), 7.0)
  time_scraps("foam", foam(21), 2.0)
  time_scraps("crumbs", damaged(holed(cube(origin, 1.0, 526), 0.3)), 5e-6)

  Console.print("With filling:")
  time_filling("cube", cube(origin, 1.0, 288))
  time_filling("sieve", damaged(holed(cube(origin, 1.0, 296))))
  time_filling("lace", damaged(holed(cube(origin, 1.0, 344), 0.7)))
  time_filling("holed", damaged(holed(checkers(157))))
  time_filling("cone", damaged(holed(cone(100_000), 0.8)))
  time_filling(
    "comb",
    comb(500_000) + [[point(0.0, 0.0, 1.0), point(1.0, 0.0, 1.0), point(0.0, 1.0, 1.0)]],
  )
  time_filling("tube", tube(5000, 1000.0))
  time_filling("tube", tube(500_000, 1000.0))
  time_filling("tubes", tubes(5000))
  time_filling("rings", List.filled_by(5000, i => tube(100, F64(i + 1))).flat_map(one => one))
}
