// Welds loose triangles into an indexed mesh, closes cracks at T-junctions, makes faces agree on
// their outward side and lists the defects that remain.
//
//     mended = mend.repair(triangles, 0.001)
//     filled = mend.repair_and_fill(triangles, 0.001, 25.0)
//     tidied = mend.repair_without_scraps(triangles, 0.001, 0.5)

pub module

import ./src/cracks/junctions
import ./src/cracks/ledger { Ledger }
import ./src/filling/audit
import ./src/filling/holes
import ./src/filling/surface { Surface }
import ./src/filling/tracing
import ./src/orienting/contacts
import ./src/orienting/outward
import ./src/reporting/defects
import ./src/scraps/scraps { Remainder }
import ./src/space/geometry
import ./src/specs/fates
import ./src/topology/edges { Edges }
import ./src/topology/mesh
import ./src/topology/pieces { Contacts, Pieces, has_face, span_borders }
import ./src/welding/weld { Welding }

pub type Point = geometry.Point
pub type Triangle = geometry.Triangle
pub type Face = mesh.Face
pub type Mesh = mesh.Mesh
pub type Fate = ledger.Fate
pub type Reason = ledger.Reason
pub type Report = defects.Report
pub type Border = defects.Border
pub type OversharedEdge = defects.OversharedEdge
pub type OneSidedPiece = defects.OneSidedPiece
pub type Patch = holes.Patch
pub type WhyOpen = holes.WhyOpen

// A "triangle" is always one of the input's, and a "face" is one of the mesh's.
pub data Mended {
  mesh: Mesh,
  // What became of each triangle.
  fates: List<Fate>,
  // The triangle that each face came from.
  sources: List<Size>,
  // Whether each face winds against the triangle that it came from.
  flipped: List<Bool>,
  report: Report,
}

// A mended mesh whose holes were filled. The patches' faces follow all the others.
pub data Filled {
  mesh: Mesh,
  // What became of each triangle.
  fates: List<Fate>,
  // The triangle or the patch that each face came from.
  sources: List<Source>,
  // Whether each face winds against the triangle that it came from. A patch's faces never do.
  flipped: List<Bool>,
  patches: List<Patch>,
  report: Report,
  // Why each of the report's borders wasn't filled.
  why_open: List<WhyOpen>,
}

pub type Source = triangle(Size) | patch(Size)

pub data InvalidDistance { distance: F64 }

InvalidDistance is Shown {
  fn text(self) -> Text {
    "the welding distance has to be finite and at least 0, not {@distance}"
  }
}

pub data InvalidHoleLimit { limit: F64 }

InvalidHoleLimit is Shown {
  fn text(self) -> Text { "the hole limit has to be at least 0, not {@limit}" }
}

pub data InvalidScrapSize { size: F64 }

InvalidScrapSize is Shown {
  fn text(self) -> Text {
    "the scrap size has to be finite and at least 0, not {@size}"
  }
}

pub fn point(x: F64, y: F64, z: F64) -> Point { Point { x, y, z } }

// Mends the triangles into a mesh, and moves no corner farther than weld_distance. Choose one
// that's wider than the model's cracks and narrower than its smallest detail.
pub fn repair(triangles: [Triangle], weld_distance: F64) -> Mended fails InvalidDistance {
  claim succeeds == (0.0 <= weld_distance < F64.infinity())
  claim if succeeds {
    result.is_made_from(triangles, weld_distance) and result.has_true_report()
  }

  // Every fate is true, as src/specs/fates.stet spells out. So a split triangle's corners are
  // within the distance of its outline's, its parts wind as `flipped` says, and each drop has its
  // cause.
  claim if succeeds { is_explained(result, triangles, weld_distance) }

  check_distance(weld_distance)
  mend(triangles, weld_distance, 0.0)
}

// Mends the triangles as `repair` does, and leaves out each group of faces whose area is less than
// scrap_size. Faces that share an edge are in one group. A small part or cavity goes too.
pub fn repair_without_scraps(triangles: [Triangle], weld_distance: F64, scrap_size: F64) -> Mended
    fails InvalidDistance | InvalidScrapSize {
  claim if not (0.0 <= weld_distance < F64.infinity()) {
    fails InvalidDistance
  } else if not (0.0 <= scrap_size < F64.infinity()) {
    fails InvalidScrapSize
  } else {
    succeeds
  }

  claim if succeeds {
    result.is_made_from(triangles, weld_distance) and result.has_true_report()
  }

  claim if succeeds and scrap_size == 0.0 { identical(result, repair(triangles, weld_distance)) }

  // Every scrap goes, and no other group loses a face.
  claim if succeeds and scrap_size > 0.0 {
    lacks_just_scraps(result, triangles, weld_distance, scrap_size)
  }

  check_distance(weld_distance)
  check_scrap_size(scrap_size)
  mend(triangles, weld_distance, scrap_size)
}

// Mends the triangles as `repair` does, and fills each hole whose length around is at most
// hole_limit. Infinity allows any length.
pub fn repair_and_fill(triangles: [Triangle], weld_distance: F64, hole_limit: F64) -> Filled
    fails InvalidDistance | InvalidHoleLimit {
  claim if not (0.0 <= weld_distance < F64.infinity()) {
    fails InvalidDistance
  } else if not (hole_limit >= 0.0) {
    fails InvalidHoleLimit
  } else {
    succeeds
  }

  claim if succeeds { result.only_adds_to(repair(triangles, weld_distance)) }
  claim if succeeds {
    result.has_sound_patches(hole_limit) and result.has_true_report()
  }

  check_distance(weld_distance)
  check_hole_limit(hole_limit)
  fill(repair(triangles, weld_distance), weld_distance, hole_limit)
}

// Drops scraps as `repair_without_scraps` does, and then fills holes as `repair_and_fill` does.
pub fn repair_and_fill_without_scraps(
  triangles: [Triangle],
  weld_distance: F64,
  hole_limit: F64,
  scrap_size: F64,
) -> Filled fails InvalidDistance | InvalidHoleLimit | InvalidScrapSize {
  claim if not (0.0 <= weld_distance < F64.infinity()) {
    fails InvalidDistance
  } else if not (hole_limit >= 0.0) {
    fails InvalidHoleLimit
  } else if not (0.0 <= scrap_size < F64.infinity()) {
    fails InvalidScrapSize
  } else {
    succeeds
  }

  claim if succeeds {
    result.only_adds_to(repair_without_scraps(triangles, weld_distance, scrap_size))
  }

  claim if succeeds {
    result.has_sound_patches(hole_limit) and result.has_true_report()
  }

  check_distance(weld_distance)
  check_hole_limit(hole_limit)
  fill(repair_without_scraps(triangles, weld_distance, scrap_size), weld_distance, hole_limit)
}

fn check_distance(distance: F64) {
  if not (distance.is_finite() and distance >= 0.0) { fail InvalidDistance { distance } }
}

fn check_hole_limit(limit: F64) {
  if not (limit >= 0.0) { fail InvalidHoleLimit { limit } }
}

fn check_scrap_size(size: F64) {
  if not (size.is_finite() and size >= 0.0) { fail InvalidScrapSize { size } }
}

fn mend(triangles: [Triangle], reach: F64, scrap_size: F64) -> Mended {
  claim result.is_made_from(triangles, reach)
  claim result.has_true_report()
  claim if scrap_size == 0.0 { is_explained(result, triangles, reach) }
  claim if scrap_size > 0.0 { lacks_just_scraps(result, triangles, reach, scrap_size) }

  welding = Welding(triangles, reach)
  account = junctions.close(welding, reach)
  rest = scraps.drop(account, welding, scrap_size)
  var mended = mesh.compact(welding.vertices, rest.faces)
  var edges = Edges(mended.faces, mended.vertices.size)
  touching = contacts.find(mended, List.filled(rest.faces.size, false), edges, reach)
  (flipped, report) = orient(edit mended, edit edges, touching, rest.faces.size, reach)
  proof defects.clean_means_watertight(report, mended.faces, touching)
  Mended { mesh: mended, fates: rest.fates, sources: rest.sources, flipped, report }
}

fn fill(mended: Mended, reach: F64, limit: F64) -> Filled {
  proved require mesh.are_distinct(mended.mesh.faces)
  proved require mended.sources.size == mended.mesh.faces.size
    and mended.flipped.size == mended.mesh.faces.size
  claim result.only_adds_to(mended)
  claim result.has_sound_patches(limit)
  claim result.has_true_report()

  surface = Surface(mended.mesh, mended.flipped, reach)
  filling = holes.fill(surface, tracing.regroup(mended.report.borders, surface), limit)

  // Outward sides are decided afresh, from the windings that the triangles came with.
  var filled = mended.mesh
  mesh.flip(edit filled.faces, mended.flipped)
  patch_start = filled.faces.size
  filled.faces += filling.faces
  audit.check_distinct(filled.faces)
  var edges = Edges(filled.faces, filled.vertices.size)
  audit.check_contacts(surface.contacts, edges)
  (turned, found) = orient(edit filled, edit edges, surface.contacts, patch_start, reach)
  audit.check_sealed(edges, patch_start, filled.faces.size)

  report = defects.with_borders(found, filling.borders.map(left => defects.aligned(left, edges)))
  proof defects.clean_means_watertight(report, filled.faces, surface.contacts)
  Filled {
    mesh: filled,
    fates: mended.fates,
    sources: mended.sources.map(id => Source.triangle(id))
      + filling.sources.map(id => Source.patch(id)),
    flipped: List.filled_by(turned.size, face => face < patch_start and turned[face]),
    patches: filling.patches,
    report,
    why_open: filling.why_open,
  }
}

// Turns the faces outward. Returns which were flipped, and the defects that remain.
fn orient(
  edit mended: Mesh,
  edit edges: Edges,
  touching: Contacts,
  patch_start: Size,
  reach: F64,
) -> (List<Bool>, Report) {
  proved require edges.faces == mended.faces and span_borders(touching, mended.faces)
  claim edges.faces == mended.faces
  claim identical(mended.vertices, old mended.vertices)
  claim result.0.size == mended.faces.size
    and mended.faces == mesh.all_wound(old mended.faces, result.0)
  claim defects.lists_open_edges(result.1.borders, mended.faces)
  claim defects.lists_overshared_edges(result.1.overshared_edges, mended.faces)
  claim defects.lists_one_sided_pieces(result.1.one_sided_pieces, mended.faces, touching)
  claim span_borders(touching, mended.faces)
  claim every piece in result.1.one_sided_pieces {
    every face in piece.faces { result.0.get(face) == false }
  }

  pieces = Pieces(edges, mended.faces.size, touching)
  flipped = outward.flips(mended, edges, pieces, patch_start, reach)
  mesh.flip(edit mended.faces, flipped)
  edges.flip(flipped)
  prove edges.faces == mended.faces

  report = defects.report(edges, pieces)
  prove every piece in report.one_sided_pieces { piece.is_true_of(mended.faces, touching) } by {
    defects.stays_one_sided(piece, old mended.faces, touching, flipped)
  }

  (flipped, report)
}

spec fn Mended.is_made_from(self, triangles: [Triangle], reach: F64) -> Bool {
  // Every triangle and every face is accounted for.
  @fates.size == triangles.size
    and @sources.size == @mesh.faces.size
    and @flipped.size == @mesh.faces.size
    and ledger.is_accounted(@fates, @sources)
    // No corner of a kept triangle moves farther than the welding distance.
    and (every id, fate in @fates {
      if fate is :kept(face) {
        mesh.is_in_place(
          triangles[id],
          mesh.wound(@mesh.faces[face], @flipped[face]),
          @mesh.vertices,
          reach,
        )
      }
    })
    // Every vertex is one of the input's corners.
    and (every vertex in @mesh.vertices { weld.is_corner(vertex, triangles) })
    // No face repeats a vertex or another face, and no vertex is missing or unused.
    and mesh.are_distinct(@mesh.faces)
    and mesh.uses_every_vertex(@mesh.faces, @mesh.vertices.size)
}

spec fn Mended.has_true_report(self) -> Bool {
  // The report lists every open edge and every overshared edge, and no others.
  defects.lists_open_edges(@report.borders, @mesh.faces)
    and defects.lists_overshared_edges(@report.overshared_edges, @mesh.faces)
    // Neighboring faces agree, except where solids may only touch, and in the pieces that are
    // reported as one-sided, which really are.
    and defects.explains_clashes(@report.one_sided_pieces, @mesh.faces)
    // The report is clean just when the mesh is closed and its faces agree.
    and @report.is_clean() == mesh.is_watertight(@mesh.faces)
    // A piece that's reported as one-sided is left unflipped.
    and every piece in @report.one_sided_pieces {
      every face in piece.faces { @flipped.get(face) == false }
    }
}

// Whether the mesh and the fates are what some welding of the triangles, and some splitting, gave.
spec fn is_explained(mended: Mended, triangles: [Triangle], reach: F64) -> Bool {
  unflipped = mesh.all_wound(mended.mesh.faces, mended.flipped)
  any welding: Welding {
    any account: Ledger {
      welding.is_of(triangles, reach)
        and fates.are_true(account, welding, reach)
        and account.fates == mended.fates
        and account.sources == mended.sources
        and mesh.is_same_shape(mended.mesh.vertices, unflipped, welding.vertices, account.faces)
    }
  }
}

// Whether they're what is left of such a welding and splitting, once its scraps are gone.
spec fn lacks_just_scraps(
  mended: Mended,
  triangles: [Triangle],
  reach: F64,
  scrap_size: F64,
) -> Bool {
  unflipped = mesh.all_wound(mended.mesh.faces, mended.flipped)
  any welding: Welding {
    any account: Ledger {
      any rest: Remainder {
        welding.is_of(triangles, reach)
          and fates.are_true(account, welding, reach)
          and rest.is_left_of(account, welding.vertices, scrap_size)
          and rest.fates == mended.fates
          and rest.sources == mended.sources
          and mesh.is_same_shape(mended.mesh.vertices, unflipped, welding.vertices, rest.faces)
      }
    }
  }
}

// Whether this is the mended mesh, apart from which faces are flipped, and then the patches' faces.
spec fn Filled.only_adds_to(self, mended: Mended) -> Bool {
  identical(@mesh.vertices, mended.mesh.vertices)
    and @fates == mended.fates
    and @sources.size == @mesh.faces.size
    and @flipped.size == @mesh.faces.size
    and @mesh.faces.size >= mended.mesh.faces.size
    and every id, face in @mesh.faces {
      if mended.mesh.faces.get(id) is some(unfilled) {
        mesh.wound(face, @flipped[id]) == mesh.wound(unfilled, mended.flipped.get(id) == true)
          and @sources[id] is :triangle(triangle)
          and mended.sources.get(id) == triangle
      } else {
        @sources[id] is :patch(_) and not @flipped[id]
      }
    }
}

// Whether each patch's loop is within the limit, and it lists just its own faces. Those are on its
// loop, and each of their edges has two faces, which agree.
spec fn Filled.has_sound_patches(self, limit: F64) -> Bool {
  (every id, patch in @patches {
    holes.is_within_limit(patch.vertices, @mesh.vertices, limit)
      and patch.faces.size == patch.vertices.size - 2
      and every face in patch.faces { @sources.get(face) is some(:patch(source)) and source == id }
  })
    and every face, source in @sources {
      if source is :patch(id) {
        @patches.get(id) is some(patch)
          and has_face(patch.faces, face)
          and @mesh.faces.get(face) is some(corners)
          and holes.is_on(corners, patch.vertices)
          and audit.is_sealed(@mesh.faces, face)
      }
    }
}

// Whether no face is repeated, and the report says of the filled mesh what `repair`'s says of its.
spec fn Filled.has_true_report(self) -> Bool {
  mesh.are_distinct(@mesh.faces)
    and defects.lists_open_edges(@report.borders, @mesh.faces)
    and defects.lists_overshared_edges(@report.overshared_edges, @mesh.faces)
    and defects.explains_clashes(@report.one_sided_pieces, @mesh.faces)
    and @report.is_clean() == mesh.is_watertight(@mesh.faces)
    and @why_open.size == @report.borders.size
    and every piece in @report.one_sided_pieces {
      every face in piece.faces { @flipped.get(face) == false }
    }
}
