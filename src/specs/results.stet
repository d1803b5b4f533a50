// Says what's true of the public functions' results, for their claims.

import ../../mend { Filled, Mended }
import ../cracks/ledger { Ledger }
import ../filling/audit
import ../filling/holes
import ../reporting/defects { Report }
import ../scraps/scraps { Remainder }
import ../space/geometry { Triangle }
import ../topology/mesh { Face }
import ../topology/pieces { has_face }
import ../welding/weld { Welding }
import ./fates

pub spec fn is_made_from(mended: Mended, triangles: [Triangle], reach: F64) -> Bool {
  // Every triangle and every face is accounted for.
  mended.fates.size == triangles.size
    and mended.sources.size == mended.mesh.faces.size
    and mended.flipped.size == mended.mesh.faces.size
    and ledger.is_accounted(mended.fates, mended.sources)
    // No corner of a kept triangle moves farther than the welding distance.
    and (every id, fate in mended.fates {
      if fate is :kept(face) {
        mesh.is_in_place(
          triangles[id],
          mesh.wound(mended.mesh.faces[face], mended.flipped[face]),
          mended.mesh.vertices,
          reach,
        )
      }
    })
    // Every vertex is one of the input's corners.
    and (every vertex in mended.mesh.vertices { weld.is_corner(vertex, triangles) })
    // No face repeats a vertex or another face, and no vertex is missing or unused.
    and mesh.are_distinct(mended.mesh.faces)
    and mesh.uses_every_vertex(mended.mesh.faces, mended.mesh.vertices.size)
}

// `flipped` says which of the faces wind against their triangles.
pub spec fn is_true_report(report: Report, faces: [Face], flipped: [Bool]) -> Bool {
  // The report lists every open edge and every overshared edge, and no others.
  defects.lists_open_edges(report.borders, faces)
    and defects.lists_overshared_edges(report.overshared_edges, faces)
    // Neighboring faces agree, except where solids may only touch, and in the pieces that are
    // reported as one-sided, which really are.
    and defects.explains_clashes(report.one_sided_pieces, faces)
    // The report is clean just when the mesh is closed and its faces agree.
    and report.is_clean() == mesh.is_watertight(faces)
    // A piece that's reported as one-sided is left unflipped.
    and every piece in report.one_sided_pieces {
      every face in piece.faces { flipped.get(face) == false }
    }
}

// Whether the mesh and the fates are what some welding of the triangles, and some splitting, gave.
pub spec fn is_explained(mended: Mended, triangles: [Triangle], reach: F64) -> Bool {
  unflipped = mesh.all_wound(mended.mesh.faces, mended.flipped)
  any welding: Welding {
    any account: Ledger {
      welding.is_of(triangles, reach)
        and fates.are_true(account, welding, reach)
        and account.fates == mended.fates
        and account.sources == mended.sources
        and mesh.is_same_shape(mended.mesh.vertices, unflipped, welding.vertices, account.faces)
    }
  }
}

// Whether they're what is left of such a welding and splitting, once its scraps are gone.
pub spec fn lacks_just_scraps(
  mended: Mended,
  triangles: [Triangle],
  reach: F64,
  scrap_size: F64,
) -> Bool {
  unflipped = mesh.all_wound(mended.mesh.faces, mended.flipped)
  any welding: Welding {
    any account: Ledger {
      any rest: Remainder {
        welding.is_of(triangles, reach)
          and fates.are_true(account, welding, reach)
          and rest.is_left_of(account, welding.vertices, scrap_size)
          and rest.fates == mended.fates
          and rest.sources == mended.sources
          and mesh.is_same_shape(mended.mesh.vertices, unflipped, welding.vertices, rest.faces)
      }
    }
  }
}

// Whether this is the mended mesh, apart from which faces are flipped, and then the patches' faces.
pub spec fn only_adds_to(filled: Filled, mended: Mended) -> Bool {
  identical(filled.mesh.vertices, mended.mesh.vertices)
    and filled.fates == mended.fates
    and filled.sources.size == filled.mesh.faces.size
    and filled.flipped.size == filled.mesh.faces.size
    and filled.mesh.faces.size >= mended.mesh.faces.size
    and every id, face in filled.mesh.faces {
      if mended.mesh.faces.get(id) is some(unfilled) {
        mesh.wound(face, filled.flipped[id]) == mesh.wound(unfilled, mended.flipped.get(id) == true)
          and filled.sources[id] is :triangle(triangle)
          and mended.sources.get(id) == triangle
      } else {
        filled.sources[id] is :patch(_) and not filled.flipped[id]
      }
    }
}

// Whether the patches are sound, no face is repeated, and the report is true and has one reason for
// each border.
pub spec fn is_soundly_filled(filled: Filled, limit: F64) -> Bool {
  has_sound_patches(filled, limit)
    and mesh.are_distinct(filled.mesh.faces)
    and is_true_report(filled.report, filled.mesh.faces, filled.flipped)
    and filled.why_open.size == filled.report.borders.size
}

// Whether each patch's loop is within the limit, and it lists just its own faces. Those are on its
// loop, and each of their edges has two faces, which agree.
spec fn has_sound_patches(filled: Filled, limit: F64) -> Bool {
  (every id, patch in filled.patches {
    holes.is_within_limit(patch.vertices, filled.mesh.vertices, limit)
      and patch.faces.size == patch.vertices.size - 2
      and every face in patch.faces {
        filled.sources.get(face) is some(:patch(source)) and source == id
      }
  })
    and every face, source in filled.sources {
      if source is :patch(id) {
        filled.patches.get(id) is some(patch)
          and has_face(patch.faces, face)
          and filled.mesh.faces.get(face) is some(corners)
          and holes.is_on(corners, patch.vertices)
          and audit.is_sealed(filled.mesh.faces, face)
      }
    }
}
