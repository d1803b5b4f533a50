// Welds loose triangles into an indexed mesh, closes cracks at T-junctions, makes faces agree on
// their outward side and lists the defects that remain.
//
//     mended = mend.repair(triangles, 0.001)
//     filled = mend.repair_and_fill(triangles, 0.001, 25.0)
//     tidied = mend.repair_without_scraps(triangles, 0.001, 0.5)
//
// src/pipeline.stet does the work, and src/specs/results.stet defines the claims' terms.

pub module

import ./src/cracks/ledger
import ./src/filling/holes
import ./src/pipeline
import ./src/reporting/defects
import ./src/space/geometry
import ./src/specs/results {
  is_explained, is_made_from, is_soundly_filled, is_true_report, lacks_just_scraps, only_adds_to,
}
import ./src/topology/mesh

pub type Point = geometry.Point
pub type Triangle = geometry.Triangle
pub type Face = mesh.Face
pub type Mesh = mesh.Mesh
pub type Fate = ledger.Fate
pub type Reason = ledger.Reason
pub type Report = defects.Report
pub type Border = defects.Border
pub type OversharedEdge = defects.OversharedEdge
pub type OneSidedPiece = defects.OneSidedPiece
pub type Patch = holes.Patch
pub type WhyOpen = holes.WhyOpen

// A "triangle" is always one of the input's, and a "face" is one of the mesh's.
pub data Mended {
  mesh: Mesh,
  // What became of each triangle.
  fates: List<Fate>,
  // The triangle that each face came from.
  sources: List<Size>,
  // Whether each face winds against the triangle that it came from.
  flipped: List<Bool>,
  report: Report,
}

// A mended mesh whose holes were filled. The patches' faces follow all the others.
pub data Filled {
  mesh: Mesh,
  // What became of each triangle.
  fates: List<Fate>,
  // The triangle or the patch that each face came from.
  sources: List<Source>,
  // Whether each face winds against the triangle that it came from. A patch's faces never do.
  flipped: List<Bool>,
  patches: List<Patch>,
  report: Report,
  // Why each of the report's borders wasn't filled.
  why_open: List<WhyOpen>,
}

pub type Source = triangle(Size) | patch(Size)

pub data InvalidDistance { distance: F64 }

InvalidDistance is Shown {
  fn text(self) -> Text {
    "the welding distance has to be finite and at least 0, not {@distance}"
  }
}

pub data InvalidHoleLimit { limit: F64 }

InvalidHoleLimit is Shown {
  fn text(self) -> Text { "the hole limit has to be at least 0, not {@limit}" }
}

pub data InvalidScrapSize { size: F64 }

InvalidScrapSize is Shown {
  fn text(self) -> Text {
    "the scrap size has to be finite and at least 0, not {@size}"
  }
}

pub fn point(x: F64, y: F64, z: F64) -> Point { Point { x, y, z } }

// Mends the triangles into a mesh, and moves no corner farther than weld_distance. Choose one
// that's wider than the model's cracks and narrower than its smallest detail.
pub fn repair(triangles: [Triangle], weld_distance: F64) -> Mended fails InvalidDistance {
  claim succeeds == (0.0 <= weld_distance < F64.infinity())
  claim if succeeds {
    is_made_from(result, triangles, weld_distance)
      and is_true_report(result.report, result.mesh.faces, result.flipped)
  }

  // Every fate is true, as src/specs/fates.stet spells out. So a split triangle's corners are
  // within the distance of its outline's, its parts wind as `flipped` says, and each drop has its
  // cause.
  claim if succeeds { is_explained(result, triangles, weld_distance) }

  check_distance(weld_distance)
  pipeline.repair(triangles, weld_distance, 0.0).mended
}

// Mends the triangles as `repair` does, and leaves out each group of faces whose area is less than
// scrap_size. Faces that share an edge are in one group. A small part or cavity goes too.
pub fn repair_without_scraps(triangles: [Triangle], weld_distance: F64, scrap_size: F64) -> Mended
    fails InvalidDistance | InvalidScrapSize {
  claim if not (0.0 <= weld_distance < F64.infinity()) {
    fails InvalidDistance
  } else if not (0.0 <= scrap_size < F64.infinity()) {
    fails InvalidScrapSize
  } else {
    succeeds
  }

  claim if succeeds {
    is_made_from(result, triangles, weld_distance)
      and is_true_report(result.report, result.mesh.faces, result.flipped)
  }

  claim if succeeds and scrap_size == 0.0 { identical(result, repair(triangles, weld_distance)) }

  // Every scrap goes, and no other group loses a face.
  claim if succeeds and scrap_size > 0.0 {
    lacks_just_scraps(result, triangles, weld_distance, scrap_size)
  }

  check_distance(weld_distance)
  check_scrap_size(scrap_size)
  pipeline.repair(triangles, weld_distance, scrap_size).mended
}

// Mends the triangles as `repair` does, and fills each hole whose length around is at most
// hole_limit. Infinity allows any length.
pub fn repair_and_fill(triangles: [Triangle], weld_distance: F64, hole_limit: F64) -> Filled
    fails InvalidDistance | InvalidHoleLimit {
  claim if not (0.0 <= weld_distance < F64.infinity()) {
    fails InvalidDistance
  } else if not (hole_limit >= 0.0) {
    fails InvalidHoleLimit
  } else {
    succeeds
  }

  claim if succeeds { only_adds_to(result, repair(triangles, weld_distance)) }
  claim if succeeds { is_soundly_filled(result, hole_limit) }

  check_distance(weld_distance)
  check_hole_limit(hole_limit)
  outcome = pipeline.repair(triangles, weld_distance, 0.0)
  pipeline.fill(outcome.mended, outcome.contacts, weld_distance, hole_limit)
}

// Drops scraps as `repair_without_scraps` does, and then fills holes as `repair_and_fill` does.
pub fn repair_and_fill_without_scraps(
  triangles: [Triangle],
  weld_distance: F64,
  hole_limit: F64,
  scrap_size: F64,
) -> Filled fails InvalidDistance | InvalidHoleLimit | InvalidScrapSize {
  claim if not (0.0 <= weld_distance < F64.infinity()) {
    fails InvalidDistance
  } else if not (hole_limit >= 0.0) {
    fails InvalidHoleLimit
  } else if not (0.0 <= scrap_size < F64.infinity()) {
    fails InvalidScrapSize
  } else {
    succeeds
  }

  claim if succeeds {
    only_adds_to(result, repair_without_scraps(triangles, weld_distance, scrap_size))
  }

  claim if succeeds { is_soundly_filled(result, hole_limit) }

  check_distance(weld_distance)
  check_hole_limit(hole_limit)
  check_scrap_size(scrap_size)
  outcome = pipeline.repair(triangles, weld_distance, scrap_size)
  pipeline.fill(outcome.mended, outcome.contacts, weld_distance, hole_limit)
}

fn check_distance(distance: F64) {
  if not (distance.is_finite() and distance >= 0.0) { fail InvalidDistance { distance } }
}

fn check_hole_limit(limit: F64) {
  if not (limit >= 0.0) { fail InvalidHoleLimit { limit } }
}

fn check_scrap_size(size: F64) {
  if not (size.is_finite() and size >= 0.0) { fail InvalidScrapSize { size } }
}
