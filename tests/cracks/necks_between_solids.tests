// Cracks on an edge where solids touch, and the thin necks and sharp rims that look like them.

import math { tau }
import mend { Point, Triangle, point, repair }
import random { Rng }
import ../helpers/measures { normal, smallest_gap, vertices_of }
import ../helpers/shapes {
  block, circle, cone, cracked, cube, exported, flat, inverted, jittered, moved, patchwork, quad,
  scrambled, volume,
}

type Solid = List<Triangle>

// The ends of the edge that the two cubes have in common.
const bottom = flat(10.0, 10.0)
const top = point(10.0, 10.0, 10.0)

// Cuts the triangle that runs up the common edge in two, from its third corner to `middle`.
fn cut_at(solid: [Triangle], middle: Point) -> List<Triangle> {
  var triangles = List<Triangle>()
  for triangle in solid {
    if triangle.find(bottom) is some(at) and triangle[(at + 1) % 3] == top {
      triangles += [[bottom, middle, triangle[(at + 2) % 3]], [middle, top, triangle[(at + 2) % 3]]]
    } else {
      triangles.push(triangle)
    }
  }

  triangles
}

test "two cubes that are cracked at the same place on their common edge both face outward" {
  (middle, is_reversed) = (point(10.001, 10.0, 5.0), each(false, true))
  (a, b) = (cut_at(block(), middle), cut_at(cube(bottom, 10.0), middle))
  mended = repair(a + if is_reversed { inverted(b) } else { b }, 0.01)
  expect mended.fates.count(fate => fate is :kept(_)) == 24
  expect mended.fates.count(fate => fate is :split(_)) == 2
  expect mended.mesh.vertices.size == 15
  expect mended.flipped == List.filled(14, false) + List.filled(14, is_reversed)
  expect (volume(mended.mesh.triangles()) - 2000.0).abs() < 0.1

  expect "{mended.report}" == "0 open borders, 2 overshared edges, 0 one-sided pieces"
  for end in [bottom, top] {
    expect mended.report.overshared_edges.any(edge => {
      ends = edge.vertices.map(vertex => mended.mesh.vertices[vertex])
      ends.has(middle) and ends.has(end) and edge.faces.size == 4
    })
  }
}

// Expects each solid's own faces to close up round its whole volume. The soup has their triangles,
// and `order` says where each of those was among them.
fn expect_each_whole(solids: [Solid], soup: [Triangle], order: [Size], reach: F64) {
  var owners = List<Size>()
  for id, solid in solids { owners.grow_by(solid.size, id) }

  mended = repair(soup, reach)
  expect mended.report.borders.is_empty() and mended.report.one_sided_pieces.is_empty()
  for id, solid in solids {
    var sides = List<(Size, Size)>(), triangles = List<Triangle>()
    for face, [a, b, c] in mended.mesh.faces {
      if owners[order[mended.sources[face]]] != id { continue }
      sides += [(a, b), (b, c), (c, a)]
      triangles.push(mended.mesh.triangle([a, b, c]))
    }

    expect sides.sorted() == sides.map(((from, to)) => (to, from)).sorted()
    expect (volume(triangles) / volume(solid) - 1.0).abs() < 0.05
  }
}

// Moves the corners off their edges, and tries the solids both as they are and scrambled.
fn expect_mended(solids: [Solid], reach: F64, edit rng: Rng) {
  model = solids.flat_map(solid => solid)
  var soup = each(exported(model, edit rng), jittered(model, reach / 4.0, edit rng))
  var order = List<Size>.filled_by(soup.size, id => id)
  expect_each_whole(solids, soup, order, reach)

  rng.shuffle(edit order)
  for edit triangle in soup { rng.shuffle(edit triangle) }
  expect_each_whole(solids, order.map(id => soup[id]), order, reach)
}

fn patchwork_block(x: F64, y: F64, edit rng: Rng) -> Solid {
  patchwork(flat(x, y), point(10.0, 10.0, 10.0), 3, edit rng)
}

test "two cubes whose sides are separate grids keep their volume" (seed: u32) {
  var rng = random.new(seed)
  soup =
    exported(patchwork_block(0.0, 0.0, edit rng) + patchwork_block(10.0, 10.0, edit rng), edit rng)
  mended = repair(each(soup, scrambled(soup, edit rng)), 0.01)
  expect mended.report.borders.is_empty() and mended.report.one_sided_pieces.is_empty()
  expect (volume(mended.mesh.triangles()) - 2000.0).abs() < 1.0
}

test "any number of solids round an edge are each closed, and face outward" (seed: u32) {
  var rng = random.new(seed)
  count = 2 + rng.below(5)
  wedges = List.filled_by(count, at => {
    (from, to) = (F64(at), F64(at) + 0.1 + 0.7 * rng.float())
    (u, v) = (heading(from / F64(count)), heading(to / F64(count)))
    moved(patchwork_block(0.0, 0.0, edit rng), p => u * p.x + v * p.y + point(0.0, 0.0, p.z))
  })

  expect_mended(wedges, 0.01, edit rng)
}

fn heading(turns: F64) -> Point { flat((tau * turns).cos(), (tau * turns).sin()) }

test "solids that touch along part of an edge, or in a loop, are each whole" (seed: u32) {
  var rng = random.new(seed)
  (low, height) = (2.5 * F64(rng.below(5) - 1), 2.5 * F64(2 + rng.below(4)))
  shifted = patchwork(point(10.0, 10.0, low), point(10.0, 10.0, height), 4, edit rng)
  others = [(0.0, 0.0), (20.0, 0.0), (10.0, -10.0)].map(((x, y)) => patchwork_block(x, y, edit rng))
  expect_mended(others + [shifted], 0.01, edit rng)
}

// Two cones that touch along an edge of their rims, where their bases have the thinnest faces.
fn cones(edit rng: Rng) -> List<Solid> {
  rim = circle(60, 1.0)
  turned = moved(cone(60), p => rim[0] + rim[1] - point(p.x, p.y, -p.z))
  [cracked(cone(60), edit rng), cracked(turned, edit rng)]
}

test "solids that touch among faces thinner than the distance are each whole" {
  var rng = random.new(each(0..100))
  solids = cones(edit rng)
  expect_mended(solids, 0.5 * smallest_gap(vertices_of(solids[0] + solids[1])), edit rng)
}

test "a hole elsewhere doesn't part solids that touch among thin faces" {
  var rng = random.new(each(0..100))
  [one, other] = cones(edit rng) else panic("there are two")
  model = one[..30] + one[31..] + other
  mended = repair(exported(model, edit rng), 0.5 * smallest_gap(vertices_of(model)))
  expect mended.report.borders.size == 1 and not mended.flipped.has(true)
}

test "a solid that touches itself along an edge is closed there, though it has a hole" (seed: u32) {
  var rng = random.new(seed), model = Solid()

  // Two of these blocks touch along an edge, and a bridge joins them above it.
  lows = [flat(0.0, 0.0), bottom]
    + [flat(0.0, 0.0), flat(10.0, 0.0), bottom].map(p => Point { ..p, z: 10.0 })
  for low in lows {
    model += patchwork(low, point(10.0, 10.0, 10.0), 3, edit rng).filter(([a, b, c]) => {
      outside = (a + b + c) / 3.0 + normal([a, b, c]).normalize_or_zero()
      lows.all(other => (outside - other - 5.0).max_abs_component() > 5.0)
    })
  }

  model.retain(triangle => not triangle.all(corner => corner.x == 0.0 and corner.z <= 10.0))
  mended = repair(exported(model, edit rng), 0.01)
  expect mended.report.borders.size == 1 and mended.report.one_sided_pieces.is_empty()
  expect mended.report.overshared_edges.all(edge => edge.faces.size == 4)
  expect not mended.flipped.has(true)
}

test "solids that touch all round a ring are each whole, though their cracks have no ends" {
  rim = circle(96, 1.0)
  var spindle = Solid(), hoop = Solid()
  for i in 0..48 {
    (a, b, c, d) = (rim[2 * i], rim[2 * i + 1], rim[(2 * i + 2) % 96], rim[(2 * i + 3) % 96])
    spindle += [[a, c, point(0.0, 0.0, 1.0)], [d, b, point(0.0, 0.0, -1.0)]]
    hoop += [[c, a, b * 2.0], [c, b * 2.0, d * 2.0], [b, d, c * 2.0 - point(0.0, 0.0, 1.0)]]
    hoop += [[b, c * 2.0 - point(0.0, 0.0, 1.0), a * 2.0 - point(0.0, 0.0, 1.0)]]
    hoop += quad(b * 2.0, a * 2.0 - point(0.0, 0.0, 1.0), c * 2.0 - point(0.0, 0.0, 1.0), d * 2.0)
  }

  // The ring cuts the spindle in two, and a winding doesn't cross it, so they aren't scrambled.
  soup = spindle + hoop
  expect_each_whole([spindle, hoop], soup, List.filled_by(soup.size, id => Size(id)), 0.005)
}

test "solids with a wall in common aren't turned inward" (seed: u32) {
  var rng = random.new(seed)
  model = patchwork_block(0.0, 0.0, edit rng) + patchwork_block(10.0, 0.0, edit rng)
  mended = repair(exported(model, edit rng), 0.01)
  for face, source in mended.sources {
    expect not mended.flipped[face] or model[source].all(corner => corner.x == 10.0)
  }
}

// A closed surface, in no particular winding, whose two ends meet where `middle` is beside the
// common edge. Each end has one far corner on the side of `middle`, and one on the other side.
fn necked(middle: Point, left: [Point; 2], right: [Point; 2]) -> Solid {
  var triangles = Solid()
  for [near, far] in [left, right] {
    triangles += [[bottom, middle, near], [middle, top, near], [top, bottom, far]]
    if near != far { triangles += [[bottom, near, far], [top, far, near]] }
  }

  triangles
}

test "a sound neck that's thinner than the distance is closed, and reported" {
  (left, right) = ([flat(15.0, 5.0), flat(5.0, 5.0)], [flat(15.0, 15.0), flat(5.0, 15.0)])
  solid = necked(point(10.001, 10.0, 5.0), left, right)
  expect "{repair(solid, 0.01).report}" == "0 open borders, 2 overshared edges, 0 one-sided pieces"
  expect repair(solid, 0.0005).report.is_clean()
}

test "a sharp rim is unchanged, though its two sides are within the distance" (seed: u32) {
  var rng = random.new(seed)
  (thickness, slope) = (0.009 * rng.float(), rng.float())
  at = point(10.0, 5.0, 10.0 * rng.float())
  tip = each([at, at], [at + flat(thickness / 2.0, 2.0), at])
  body = [point(10.02 + 5.0 * slope, 15.0, 5.0), point(10.0, 15.0, 5.0)]
  blade = necked(point(10.0 + thickness, 10.0, 5.0), tip, body)
  mended = repair(scrambled(exported(blade, edit rng), edit rng), 0.01)
  expect mended.report.is_clean() and mended.fates.all(fate => fate is :kept(_))
}

test "sound solids stay apart if one only comes near the other's edge" {
  middle = point(10.001, 10.001, 5.0)
  other = inverted(cut_at(inverted(cut_at(cube(bottom, 10.0), middle)), middle))
  expect repair(block() + other, 0.01).mesh.triangles() == block() + other
}
