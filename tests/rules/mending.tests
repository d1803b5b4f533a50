// Checks the rules in NOTES.md on random soups, in slow, plain ways that share no code with mend.

import mend { Mended, Point, Triangle, point, repair }
import random { Rng }
import ../helpers/measures { faces_by_edge, outline_gap, pair, runs_along }
import ../helpers/shapes {
  band, cone, cracked, cube, exported, flat, inverted, jittered, scrambled, unit_cube,
}
import ./contact_signs { possible_contacts }
import ./fates { expect_true_fates }

// On so small a grid, most soups have duplicates, T-junctions and overshared edges.
pub fn grid_soup(edit rng: Rng) -> List<Triangle> {
  layers = 1 + rng.below(3)
  points = List.filled_by(
    5 + rng.below(12),
    _ => point(F64(rng.below(5)), F64(rng.below(4)), F64(rng.below(layers))),
  )
  var soup = List<Triangle>()
  for _ in 0..rng.below(25) {
    soup.push([
      points[rng.below(points.size)],
      points[rng.below(points.size)],
      points[rng.below(points.size)],
    ])
  }

  soup
}

test "the rules hold for triangles on a small grid" (seed: u32) {
  var rng = random.new(seed)
  expect_rules(
    jittered(grid_soup(edit rng), each(0.0, 0.2), edit rng),
    each(0.0, 0.01, 0.3, 0.9, 1.5),
  )
}

test "the rules hold for a damaged model" (seed: u32) {
  var rng = random.new(seed)
  var soup = cracked(cracked(if rng.chance(0.5) { cone(16) } else { band(1) }, edit rng), edit rng)
  soup.retain(_ => rng.chance(0.98))
  expect_rules(scrambled(jittered(soup, 0.002, edit rng), edit rng), each(0.002, 0.02, 0.2))
}

test "the rules hold for copies of a model that are cracked in different ways" (seed: u32) {
  var rng = random.new(seed), soup = unit_cube()
  for _ in 0..2 { soup += cracked(unit_cube(), edit rng) }
  (noise, reach) = each((0.0, 0.0), (0.01, 0.02))
  expect_rules(scrambled(jittered(soup, noise, edit rng), edit rng), reach)
}

test "the rules hold for solids that touch and have holes, and are partly reversed" (seed: u32) {
  var rng = random.new(seed)
  share = 0.4 * rng.float()
  solids = cube(flat(0.0, 0.0), 1.0, [2; 6]) + cube(flat(1.0, 1.0), 1.0, [2; 6])
  soup = exported(solids.filter(_ => not rng.chance(share)), edit rng)
  at = rng.below(soup.size)
  expect_rules(each(soup, soup[..at] + inverted(soup[at..]), scrambled(soup, edit rng)), 0.01)
}

test "any floats at all are accounted for" (soup: List<Triangle>, reach: F64) {
  if not (0.0 <= reach < F64.infinity()) {
    expect repair(soup, reach) fails mend.InvalidDistance { .. }
    return
  }

  mended = repair(soup, reach)
  expect_accounted(soup, mended)
  expect_tidy(mended)
  expect_oriented(mended, possible_contacts(mended))
  expect_reported(mended)
}

fn expect_rules(soup: [Triangle], reach: F64) {
  mended = repair(soup, reach)
  expect_accounted(soup, mended)
  expect_true_fates(soup, reach, mended)
  expect_in_place(soup, reach, mended)
  expect_tidy(mended)
  expect_oriented(mended, possible_contacts(mended))
  expect_reported(mended)
}

pub fn expect_accounted(soup: [Triangle], mended: Mended) {
  expect mended.fates.size == soup.size
  var faces = List<Size>(), sources = List<Size>()
  for id, fate in mended.fates {
    expect (fate == :dropped(:not_finite)) == soup[id].any(corner => not corner.is_finite())
    match fate {
      :kept(face) => faces.push(face)
      :split(parts) => faces.extend(parts)
      :dropped(:duplicate_of(original)) => expect sources.has(original)
      :dropped(_) => {}
    }

    sources.grow_to(faces.size, id)
  }

  expect faces == List<Size>.filled_by(mended.mesh.faces.size, id => id)
  expect mended.sources == sources and mended.flipped.size == faces.size
}

fn expect_in_place(soup: [Triangle], reach: F64, mended: Mended) {
  for id, [p, q, r] in mended.mesh.triangles() {
    corners = if mended.flipped[id] { [p, r, q] } else { [p, q, r] }
    source = soup[mended.sources[id]]
    for at, corner in corners {
      if mended.fates[mended.sources[id]] is :kept(_) {
        expect (corner - source[at]).length() <= reach
      } else {
        expect outline_gap(corner, source) <= 2.0 * reach + 1e-12
      }
    }
  }
}

pub fn expect_tidy(mended: Mended) {
  faces = mended.mesh.faces
  expect faces.all(face => Set.of(face).size == 3)
  expect Set.of(faces.map(face => face.sorted())).size == faces.size
  for vertex in 0..mended.mesh.vertices.size { expect faces.any(face => face.has(vertex)) }
}

// Paints each face's front and back, and lets the paint run over the edges that have two faces. A
// face of a one-sided piece ends up with one color. Any other agrees with its neighbors, except at
// the edges that may be contacts.
pub fn expect_oriented(mended: Mended, contacts: [[Size; 2]]) {
  faces = mended.mesh.faces
  reported = mended.report.one_sided_pieces.flat_map(piece => piece.faces)
  var colors = List.filled_by(2 * faces.size, side => side)
  for edge, sharing in faces_by_edge(faces) {
    [one, other] = sharing else continue
    do_clash = runs_along(faces[one], edge) == runs_along(faces[other], edge)
    if not contacts.has(edge) {
      expect (not do_clash or reported.has(one)) and reported.has(one) == reported.has(other)
    }

    if not (reported.has(one) and reported.has(other)) { continue }
    for back in 0..2 {
      (from, to) =
        (colors[2 * one + back], colors[2 * other + if do_clash { 1 - back } else { back }])
      colors = colors.map(color => if color == from { to } else { color })
    }
  }

  expect reported.all(id => colors[2 * id] == colors[2 * id + 1] and not mended.flipped[id])
}

pub fn expect_reported(mended: Mended) {
  var open = List<[Size; 2]>()
  for border in mended.report.borders {
    path = border.vertices
    expect Set.of(path).size == path.size
    for at in 1..path.size { open.push(pair(path[at - 1], path[at])) }
    ends = pair(path[0], path[path.size - 1])
    if border.is_loop {
      open.push(ends)
    } else {
      expect ends.all(end => mended.report.overshared_edges.any(edge => edge.vertices.has(end)))
    }
  }

  sharing = faces_by_edge(mended.mesh.faces)
  expect open.sorted()
    == sharing.filter_map((edge, faces) => if faces.size == 1 { some(edge) } else { none }).sorted()
  expect mended.report.overshared_edges.map(edge => (edge.vertices, edge.faces)).sorted()
    == sharing
      .filter_map((edge, faces) => if faces.size > 2 { some((edge, faces)) } else { none })
      .sorted()
}
