// Checks the rules for filling on random soups, in slow, plain ways that share no code with mend.

import mend { Filled, Mended, Source, Triangle, repair, repair_and_fill }
import random
import ../helpers/measures { area, faces_by_edge, pair, runs_along }
import ../helpers/shapes { band, cone, cracked, cube, flat, jittered, scrambled }
import ./contact_signs { possible_contacts }
import ./mending { expect_oriented, expect_reported, expect_tidy, grid_soup }

test "filling keeps its rules for triangles on a small grid" (seed: u32) {
  var rng = random.new(seed)
  soup = jittered(grid_soup(edit rng), each(0.0, 0.2), edit rng)
  expect_rules(soup, each(0.0, 0.3), each(8.1, F64.infinity()))
}

test "filling keeps its rules for a damaged model" {
  var rng = random.new(each(0..60))
  touching = cube(flat(0.0, 0.0), 1.0, [2; 6]) + cube(flat(1.0, 1.0), 1.0, [2; 6])
  share = 0.5 * rng.float()
  soup =
    cracked(each(cone(16), band(0), band(1), touching), edit rng).filter(_ => not rng.chance(share))
  limit = if rng.chance(0.5) { F64.infinity() } else { 8.0 * rng.float() }
  expect_rules(scrambled(jittered(soup, 0.002, edit rng), edit rng), 0.02, limit)
}

test "any floats at all can be filled" (soup: List<Triangle>, reach: F64, limit: F64) {
  if not (0.0 <= reach < F64.infinity()) {
    expect repair_and_fill(soup, reach, limit) fails mend.InvalidDistance { .. }
  } else if not (limit >= 0.0) {
    expect repair_and_fill(soup, reach, limit) fails mend.InvalidHoleLimit { .. }
  } else {
    // Loose triangles have no holes, so each is also joined to the next.
    var strip = copy soup
    for at in 1..soup.size { strip.push([soup[at - 1][0], soup[at - 1][1], soup[at][0]]) }
    expect_sound(repair(strip, reach), repair_and_fill(strip, reach, each(limit, F64.infinity())))
  }
}

fn expect_rules(soup: [Triangle], reach: F64, limit: F64) {
  filled = repair_and_fill(soup, reach, limit)
  expect_sound(repair(soup, reach), filled)
  expect_true_reasons(filled, limit)
  for patch in filled.patches {
    expect length_around(patch.vertices, filled) <= limit
    expect patch.faces.all(face => area([filled.mesh.triangle(filled.mesh.faces[face])]) > 0.0)
  }
}

pub fn expect_sound(plain: Mended, filled: Filled) {
  expect_only_added(plain, filled)
  expect_closed_patches(plain, filled)
  whole = Mended { ..plain, mesh: filled.mesh, flipped: filled.flipped, report: filled.report }
  expect_tidy(whole)
  expect_oriented(whole, possible_contacts(plain))
  expect_reported(whole)
  expect filled.report.overshared_edges == plain.report.overshared_edges
  expect filled.report.one_sided_pieces == plain.report.one_sided_pieces
}

fn expect_only_added(plain: Mended, filled: Filled) {
  expect filled.mesh.vertices == plain.mesh.vertices and filled.fates == plain.fates
  for id, [a, b, c] in plain.mesh.faces {
    expect filled.mesh.faces[id]
      == if filled.flipped[id] == plain.flipped[id] { [a, b, c] } else { [a, c, b] }
  }

  var sources = plain.sources.map(triangle => Source.triangle(triangle))
  for id, patch in filled.patches {
    for face in patch.faces {
      expect face == sources.size and not filled.flipped[face]
      sources.push(:patch(id))
    }
  }

  expect filled.sources == sources and filled.mesh.faces.size == sources.size
}

fn edges_around(ids: [Size]) -> List<[Size; 2]> {
  List<[Size; 2]>.filled_by(ids.size, at => [ids[at], ids[(at + 1) % ids.size]])
}

fn length_around(ids: [Size], filled: Filled) -> F64 {
  edges_around(ids).sum(([a, b]) => (filled.mesh.vertices[a] - filled.mesh.vertices[b]).length())
}

// A patch shares its loop's edges with the mesh, and has its other edges to itself.
fn expect_closed_patches(plain: Mended, filled: Filled) {
  (before, after) = (faces_by_edge(plain.mesh.faces), faces_by_edge(filled.mesh.faces))
  for patch in filled.patches {
    expect patch.faces.size == Set.of(patch.vertices).size - 2
    rim = edges_around(patch.vertices).map(([a, b]) => pair(a, b))
    own = faces_by_edge(patch.faces.map(face => filled.mesh.faces[face]))
    expect rim.all(edge => own.has(edge) and before.has(edge))
    for edge, faces in own {
      expect edge.all(vertex => patch.vertices.has(vertex)) and after.get(edge)?.size == 2
      expect faces.size == if rim.has(edge) { 1 } else { 2 }
    }
  }
}

fn expect_true_reasons(filled: Filled, limit: F64) {
  faces = filled.mesh.faces
  sharing = faces_by_edge(faces)
  one_sided = filled.report.one_sided_pieces.flat_map(piece => piece.faces)
  expect filled.why_open.size == filled.report.borders.size
  for id, border in filled.report.borders {
    var owners = List<Size>(), is_forward = List<Bool>()
    for [a, b] in edges_around(border.vertices)[..border.vertices.size - Int(not border.is_loop)] {
      owner = (sharing.get(pair(a, b)) else panic("the border has an edge that the mesh lacks"))[0]
      owners.push(owner)
      is_forward.push(runs_along(faces[owner], [a, b]))
    }

    expect is_forward.has(true)
    reason = filled.why_open[id]
    if not border.is_loop {
      expect reason is :not_a_loop
    } else if owners.any(face => one_sided.has(face)) {
      expect reason is :one_sided
    } else if length_around(border.vertices, filled) > limit {
      expect reason is :too_long
    } else {
      expect reason is :flat_rim | :ring_gap | :no_patch
      expect Set.of(owners).size > 1 or reason is :flat_rim
    }
  }
}
