// Chooses the outward side of each piece.

import ../space/geometry { scale_of }
import ../topology/edges { Edges }
import ../topology/mesh { Mesh, bounds_of, do_differ }
import ../topology/pieces { Piece, Pieces }
import ./nesting
import ./skins

// How a piece lies once all its faces wind like its first one.
type Survey {
  // Whether most of its area came in with the other winding.
  is_outvoted: Bool,
  // Whether it's closed, and the winding that most of its area came in with faces inward.
  is_inside_out: Bool,
}

// Returns whether each face has to be flipped. A closed piece faces away from what it encloses. An
// open one has no inside, so it keeps the winding of most of its area. The faces from `patch_start`
// on are patches, which don't count toward that.
pub fn flips(
  mesh: Mesh,
  edges: Edges,
  pieces: Pieces,
  patch_start: Size,
  reach: F64,
) -> List<Bool> {
  claim result.size == pieces.piece_of.size
  claim every face, piece in pieces.piece_of {
    if pieces.all.get(piece)?.kind == :one_sided { not result[face] }
  }

  claim every one, piece in pieces.piece_of {
    every other in 0..result.size {
      if pieces.piece_of[other] == piece and pieces.all.get(piece)?.kind != :one_sided {
        do_differ(result, one, other) == do_differ(pieces.is_opposed, one, other)
      }
    }
  }

  turns = first_face_flips(mesh, edges, pieces, patch_start, reach)
  List.filled_by(pieces.piece_of.size, face => {
    piece = pieces.piece_of[face]
    pieces.all[piece].kind is not :one_sided and pieces.is_opposed[face] != turns[piece]
  })
}

fn first_face_flips(
  mesh: Mesh,
  edges: Edges,
  pieces: Pieces,
  patch_start: Size,
  reach: F64,
) -> List<Bool> {
  surveys = pieces.all.map(piece => Survey(mesh, piece, pieces.is_opposed, patch_start))
  var turns = surveys.map(survey => survey.is_outvoted)
  if not pieces.all.any(piece => piece.kind is :closed) { return turns }

  is_reversed =
    List.filled_by(mesh.faces.size, face => pieces.is_opposed[face] != turns[pieces.piece_of[face]])
  all = skins.find(mesh, edges, pieces, is_reversed)

  // Only its winding tells a cavity from a solid inside another. So an enclosed piece keeps that,
  // unless the whole object is turned. A skin that's made of open pieces never is.
  for inner, outer in nesting.outermost(mesh, all, reach) {
    :closed_piece(piece) = all[inner].makeup else continue
    is_turned = match all[outer].makeup {
      :closed_piece(leader) => surveys[leader].is_inside_out
      :open_pieces => false
    }

    if is_turned { turns[piece] = not turns[piece] }
  }

  turns
}

fn Survey.new(mesh: Mesh, piece: Piece, is_opposed: [Bool], patch_start: Size) -> Survey {
  // Measuring from the piece's center, in units of its size, keeps the sums accurate for a piece
  // that's tiny, huge or far from the origin. Only their signs matter.
  bounds = bounds_of(piece.faces, mesh)
  (center, scale) = (bounds.center(), scale_of(bounds.half_size()))
  var vote = 0.0, volume = 0.0
  for face in piece.faces {
    [a, b, c] = mesh.triangle(mesh.faces[face])
    (p, q, r) = ((a - center) / scale, (b - center) / scale, (c - center) / scale)
    normal = (q - p).cross(r - p)
    sign = if is_opposed[face] { -1.0 } else { 1.0 }
    if face < patch_start { vote += sign * normal.length() }
    volume += sign * normal.dot(p)
  }

  is_outvoted = vote < 0.0
  faces_inward = if is_outvoted { volume > 0.0 } else { volume < 0.0 }
  Survey { is_outvoted, is_inside_out: piece.kind is :closed and faces_inward }
}
