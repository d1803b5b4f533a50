// Runs the stages in order. Each has a folder beside this file.
//
// `repair` runs welding, cracks, scraps, orienting and reporting. `fill` takes its result through
// filling, and then through orienting and reporting again. `reach` is the welding distance.

import ../mend { Filled, Mended, Source }
import ./cracks/junctions
import ./filling/audit
import ./filling/holes
import ./filling/surface { Surface }
import ./filling/tracing
import ./orienting/contacts
import ./orienting/outward
import ./reporting/defects { Report }
import ./scraps/scraps
import ./space/geometry { Triangle }
import ./specs/results {
  is_explained, is_made_from, is_soundly_filled, is_true_report, lacks_just_scraps, only_adds_to,
}
import ./topology/edges { Edges }
import ./topology/mesh { Mesh }
import ./topology/pieces { Contacts, Pieces, span_borders }
import ./welding/weld { Welding }

// Filling needs the contacts too, which are found before any face is flipped.
pub data Outcome { mended: Mended, contacts: Contacts }

pub fn repair(triangles: [Triangle], reach: F64, scrap_size: F64) -> Outcome {
  claim is_made_from(result.mended, triangles, reach)
  claim is_true_report(result.mended.report, result.mended.mesh.faces, result.mended.flipped)
  claim if scrap_size == 0.0 { is_explained(result.mended, triangles, reach) }
  claim if scrap_size > 0.0 {
    lacks_just_scraps(result.mended, triangles, reach, scrap_size)
  }

  welding = Welding(triangles, reach)
  account = junctions.close(welding, reach)
  rest = scraps.drop(account, welding, scrap_size)
  var mended = mesh.compact(welding.vertices, rest.faces)
  var edges = Edges(mended.faces, mended.vertices.size)
  touching = contacts.find(mended, edges, reach)
  (flipped, report) = orient(edit mended, edit edges, touching, rest.faces.size, reach)
  proof defects.clean_means_watertight(report, mended.faces, touching)
  Outcome {
    mended: Mended { mesh: mended, fates: rest.fates, sources: rest.sources, flipped, report },
    contacts: touching,
  }
}

pub fn fill(mended: Mended, touching: Contacts, reach: F64, limit: F64) -> Filled {
  proved require mesh.are_distinct(mended.mesh.faces)
  proved require mended.sources.size == mended.mesh.faces.size
    and mended.flipped.size == mended.mesh.faces.size
  claim only_adds_to(result, mended)
  claim is_soundly_filled(result, limit)

  surface = Surface(mended.mesh, mended.flipped, touching, reach)
  filling = holes.fill(surface, tracing.regroup(mended.report.borders, surface), limit)

  // Outward sides are decided afresh, from the windings that the triangles came with.
  var filled = mended.mesh
  mesh.flip(edit filled.faces, mended.flipped)
  patch_start = filled.faces.size
  filled.faces += filling.faces
  audit.check_distinct(filled.faces)
  var edges = Edges(filled.faces, filled.vertices.size)
  audit.check_contacts(touching, edges)
  (turned, found) = orient(edit filled, edit edges, touching, patch_start, reach)
  audit.check_sealed(edges, patch_start, filled.faces.size)

  report = defects.with_borders(found, filling.borders.map(left => defects.aligned(left, edges)))
  proof defects.clean_means_watertight(report, filled.faces, touching)
  Filled {
    mesh: filled,
    fates: mended.fates,
    sources: mended.sources.map(id => Source.triangle(id))
      + filling.sources.map(id => Source.patch(id)),
    flipped: List.filled_by(turned.size, face => face < patch_start and turned[face]),
    patches: filling.patches,
    report,
    why_open: filling.why_open,
  }
}

// Turns the faces outward. Returns which were flipped, and the defects that remain.
fn orient(
  edit mended: Mesh,
  edit edges: Edges,
  touching: Contacts,
  patch_start: Size,
  reach: F64,
) -> (List<Bool>, Report) {
  proved require edges.faces == mended.faces and span_borders(touching, mended.faces)
  claim edges.faces == mended.faces
  claim identical(mended.vertices, old mended.vertices)
  claim result.0.size == mended.faces.size
    and mended.faces == mesh.all_wound(old mended.faces, result.0)
  claim defects.lists_open_edges(result.1.borders, mended.faces)
  claim defects.lists_overshared_edges(result.1.overshared_edges, mended.faces)
  claim defects.lists_one_sided_pieces(result.1.one_sided_pieces, mended.faces, touching)
  claim span_borders(touching, mended.faces)
  claim every piece in result.1.one_sided_pieces {
    every face in piece.faces { result.0.get(face) == false }
  }

  pieces = Pieces(edges, mended.faces.size, touching)
  flipped = outward.flips(mended, edges, pieces, patch_start, reach)
  mesh.flip(edit mended.faces, flipped)
  edges.flip(flipped)
  prove edges.faces == mended.faces

  report = defects.report(edges, pieces)
  prove every piece in report.one_sided_pieces { piece.is_true_of(mended.faces, touching) } by {
    defects.stays_one_sided(piece, old mended.faces, touching, flipped)
  }

  (flipped, report)
}
