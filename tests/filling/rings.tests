// Ring-shaped gaps, and the borders that only look like their edges.

import mend { Point, Triangle, WhyOpen, point, repair_and_fill }
import random
import ../helpers/measures { area, surface_gap }
import ../helpers/shapes {
  any_length, block, cube, exported, flat, grid, inverted, jittered, moved, open_box, quad,
  scrambled, tile, volume, walls,
}

fn square(low: F64, high: F64) -> List<Point> {
  [flat(low, low), flat(high, low), flat(high, high), flat(low, high)]
}

// The sheet between two squares around (15, 15), by their lowest coordinates. It faces down.
fn washer(outer: F64, inner: F64) -> List<Triangle> {
  (rim, bore) = (square(outer, 30.0 - outer), square(inner, 30.0 - inner))
  [0, 1, 2, 3].flat_map(at => quad(rim[at], bore[at], bore[(at + 1) % 4], rim[(at + 1) % 4]))
}

// A pipe on that washer, which lacks its top end.
fn pipe(outer: F64 = 0.0, inner: F64 = 10.0) -> List<Triangle> {
  washer(outer, inner)
    + walls(square(outer, 30.0 - outer))
    + inverted(walls(square(inner, 30.0 - inner)))
}

fn raised(triangles: [Triangle], height: F64 = 10.0) -> List<Triangle> {
  moved(triangles, p => p + point(0.0, 0.0, height))
}

// Returns the number of patches, and the reasons in their own order.
fn outcome(soup: [Triangle]) -> (Int, List<WhyOpen>) {
  filled = repair_and_fill(soup, 0.01, any_length)
  (filled.patches.size, filled.why_open.sorted_by(reason => Int(reason)))
}

test "a pipe's bore isn't sealed" (seed: u32) {
  var rng = random.new(seed)
  soup = each(pipe(), scrambled(exported(jittered(pipe(), 0.005, edit rng), edit rng), edit rng))
  expect outcome(soup) == (0, [:ring_gap, :ring_gap])
}

test "nor is it if the outer border is too long" {
  filled = repair_and_fill(pipe(), 0.01, 50.0)
  expect filled.patches.is_empty() and filled.why_open.size == 2
  for id, border in filled.report.borders {
    is_inner = 10.0 <= filled.mesh.vertices[border.vertices[0]].x <= 20.0
    expect filled.why_open[id] == if is_inner { :ring_gap } else { :too_long }
  }
}

test "nor if its end is as uneven as the distance allows" (seed: u32) {
  var rng = random.new(seed)
  shifts = List.filled_by(16, _ => if rng.chance(0.5) { 0.0099 } else { -0.0099 })
  soup = moved(pipe(), p => Point {
    ..p,
    z: p.z + shifts[((4.0 * p.x + p.y) / 10.0).to_int_clamped(0, 15)],
  })

  expect outcome(exported(soup, edit rng)) == (0, [:ring_gap, :ring_gap])
}

test "nor at any size" {
  scale = each(1e-300, 1e-150, 1e150, 1e300)
  expect repair_and_fill(moved(pipe(), p => p * scale), 0.0, any_length).why_open
    == [:ring_gap, :ring_gap]
}

test "nor if a scrap of its end is left" {
  expect outcome(pipe() + raised(tile(2.0, 2.0, 4.0, 4.0)))
    == (0, [:flat_rim, :ring_gap, :ring_gap])
  expect outcome(pipe() + [raised(washer(0.0, 10.0))[each(0..8)]]) == (0, [:ring_gap, :ring_gap])
}

test "a pipe in a pipe keeps all four borders" {
  expect outcome(pipe(0.0, 4.0) + pipe(8.0, 12.0)) == (0, List.filled(4, WhyOpen.ring_gap))
}

test "a washer in a washer's hole has its own hole filled" (seed: u32) {
  var rng = random.new(seed)
  soup = scrambled(exported(washer(0.0, 4.0) + washer(8.0, 12.0), edit rng), edit rng)
  expect outcome(soup) == (1, [:flat_rim, :flat_rim, :ring_gap])
}

test "borders that are at different heights, overlap or are side by side are filled" {
  low = each(point(10.0, 10.0, 19.97), point(25.0, 11.0, 20.0), point(40.0, 0.0, 20.0))
  expect outcome(open_box(flat(0.0, 0.0), 30.0) + open_box(low, 10.0)) == (2, [])
}

test "so is one in the bay of another" {
  outline = [flat(0.0, 0.0), flat(30.0, 0.0), flat(5.0, 5.0), flat(0.0, 30.0)]
  expect outcome(walls(outline) + walls(square(10.0, 12.0))) == (4, [])
}

test "so are borders with a face between them, whatever piece it's in" {
  boxes = open_box(flat(0.0, 0.0), 30.0) + open_box(point(10.0, 10.0, 20.0), 10.0)
  expect outcome(boxes) == (0, [:ring_gap, :ring_gap])
  expect outcome(boxes + cube(point(2.0, 2.0, 26.0), 4.0)) == (2, [])
}

test "whatever is missing from a pipe's end, nothing covers its bore or lies on the rest" {
  var rng = random.new(each(0..300))
  share = rng.float()
  end = raised(washer(0.0, 4.0) + washer(4.0, 7.0) + washer(7.0, 10.0))
    .filter(_ => rng.chance(share))
  filled = repair_and_fill(scrambled(pipe() + end, edit rng), 0.01, any_length)
  top = filled.mesh.triangles().filter(face => face.all(corner => corner.z == 10.0))
  expect top.all(face => surface_gap(point(15.0, 15.0, 10.0), face) >= 5.0)
  for [a, b, c] in top {
    expect top.count(face => surface_gap((a + b + c) / 3.0, face) < 1e-9) == 1
  }

  expect if filled.why_open.has(:ring_gap) {
    area(top) < 800.0
  } else {
    filled.report.is_clean() and area(top) == 800.0
  }
}

test "whatever is missing from a flat sheet, no part of it is doubled" {
  var rng = random.new(each(0..300))
  share = rng.float()
  sheet = grid(flat(0.0, 0.0), flat(6.0, 0.0), flat(0.0, 6.0), 6).filter(_ => rng.chance(share))
  filled = repair_and_fill(scrambled(exported(sheet, edit rng), edit rng), 0.01, any_length)
  faces = filled.mesh.triangles()
  for [a, b, c] in faces {
    expect faces.count(face => surface_gap((a + b + c) / 3.0, face) < 1e-4) == 1
  }

  expect filled.why_open.all(reason => reason is :flat_rim | :ring_gap)
}

test "a hole under a box with no bottom is filled, and so is the box" {
  (rim, hole) = (square(0.0, 10.0), square(4.0, 6.0))
  top = [0, 1, 2, 3].flat_map(at => quad(rim[at], rim[(at + 1) % 4], hole[(at + 1) % 4], hole[at]))
  lid = inverted(
    moved(
      open_box(flat(0.0, 0.0), 1.0),
      p => point(0.5 + 9.0 * p.x, 1.5 + 7.0 * p.y, 12.0 - 2.0 * p.z),
    )
  )
  filled = repair_and_fill(open_box(flat(0.0, 0.0), 10.0) + raised(top) + lid, 0.01, any_length)
  expect filled.patches.map(patch => patch.faces) == [[28, 29], [30, 31]]
  expect volume(filled.mesh.triangles()) == 1126.0 and filled.report.is_clean()
}

// A closed block whose underside is level with the pipe's open end.
fn slab(low: Point, size: Point, rows: Int) -> List<Triangle> {
  raised(moved(cube(flat(0.0, 0.0), 1.0, [rows; 6]), p => low + p.times(size)))
}

test "a flat side is between two borders just if it overlaps the gap, however it's cut" (
  seed: u32,
) {
  var rng = random.new(seed)

  // No edge of the slab runs along a border, which would be joined to it. The slab is often a bar
  // with no corner in the gap.
  low = flat(F64(rng.below(56)) - 19.63, F64(rng.below(40)) - 4.68)
  size = point(F64(1 + rng.below(60)), F64(1 + rng.below(each(6, 60))), 3.0)
  high = low + size
  is_beside = min(high.x, high.y) < 0.0 or max(low.x, low.y) > 30.0
  is_over_bore = min(low.x, low.y) > 10.0 and max(high.x, high.y) < 20.0
  soup = pipe() + slab(low, size, each(1, 2, 7))
  expect outcome(each(soup, scrambled(exported(soup, edit rng), edit rng)))
    == if is_beside or is_over_bore { (0, [:ring_gap, :ring_gap]) } else { (2, []) }
}

test "so is a huge one, though the borders are uneven" (seed: u32) {
  var rng = random.new(seed)
  floor = slab(flat(-900.0, -700.0), point(2000.0, 2000.0, 3.0), each(1, 3))
  expect outcome(exported(jittered(pipe(), 0.005, edit rng) + floor, edit rng)) == (2, [])
}

test "one that only comes up to a border isn't, however sharp the corners" (seed: u32) {
  var rng = random.new(seed)
  slant = each(0.0, 1.0, 5.0 * rng.float())
  soup = moved(washer(0.0, 4.0) + washer(8.0, 12.0), p => flat(p.x + slant * p.y, p.y))
  rough = exported(jittered(soup, 0.005, edit rng), edit rng)
  expect outcome(each(soup, rough)) == (1, [:flat_rim, :flat_rim, :ring_gap])
  expect repair_and_fill(soup, 0.0, any_length).why_open.has(:ring_gap)
}

test "a bore is capped if another solid's edge runs along the outer border" {
  narrow = moved(pipe(10.0, 14.0), p => p - flat(10.0, 10.0))
  filled = repair_and_fill(narrow + block(10.0, 0.0, 10.0), 0.01, any_length)
  expect filled.patches is [patch]
    and patch.faces.size == 2
    and patch.vertices.all(
      id => square(4.0, 6.0).has(filled.mesh.vertices[id] - point(0.0, 0.0, 10.0))
    )
  expect filled.report.overshared_edges.size == 1 and filled.why_open == [:not_a_loop]
  expect not filled.flipped.has(true)
}
