// Divides a mesh into connected pieces, and spreads one winding across each.

import ./edges { Edges, Side }

pub type Kind = closed | open | one_sided

// Faces that are joined by edges with exactly two faces. An overshared edge joins nothing, since
// it doesn't say which of its faces belong together.
pub data Piece { faces: List<Size>, kind: Kind }

pub data Pieces {
  all: List<Piece>,
  // The piece that each face is in.
  piece_of: List<Size>,
  // Whether each face winds against its piece's first face. It means nothing in a one-sided piece.
  is_opposed: List<Bool>,
}

// Both the pieces and their faces come out in the order of the mesh's faces.
pub fn Pieces.new(edges: Edges, face_count: Size) -> Pieces {
  var pieces = Pieces {
    all: [],
    piece_of: List<Size>.filled(face_count, 0),
    is_opposed: List.filled(face_count, false),
  }

  var is_reached = List.filled(face_count, false)
  for face in 0..face_count {
    if not is_reached[face] { pieces.spread_from(face, edges, edit is_reached) }
  }

  for face in 0..face_count { pieces.all[pieces.piece_of[face]].faces.push(face) }
  for edge in 0..edges.count() {
    sides = edges.sides_of(edge)
    if sides.size != 2 { pieces.mark_open(sides) }
  }

  pieces
}

// Adds the piece that holds `first`, but doesn't list its faces yet.
fn Pieces.spread_from(edit self, first: Size, edges: Edges, edit is_reached: [Bool]) {
  var kind = Kind.closed, pending: List<Size> = [first]
  is_reached[first] = true
  while pending.pop() is some(face) {
    @piece_of[face] = @all.size
    for edge in edges.around(face) {
      [one, other] = edges.sides_of(edge) else continue
      neighbor = if one.face == face { other.face } else { one.face }

      // Faces that agree run along their shared edge in opposite directions.
      is_opposed = @is_opposed[face] != (one.from == other.from)
      if not is_reached[neighbor] {
        is_reached[neighbor] = true
        @is_opposed[neighbor] = is_opposed
        pending.push(neighbor)
      } else if @is_opposed[neighbor] != is_opposed {
        kind = :one_sided
      }
    }
  }

  @all.push(Piece { faces: [], kind })
}

// A piece is open if it runs along some edge more often in one direction than in the other. So a
// solid is still closed when a fin or another solid shares one of its edges.
fn Pieces.mark_open(edit self, sides: [Side]) {
  var balances = Map<Size, Int>()
  for side in sides {
    is_rising = (side.from < side.to) != @is_opposed[side.face]
    balances.get_or_insert(@piece_of[side.face], 0) += if is_rising { 1 } else { -1 }
  }

  for piece, balance in balances {
    if balance != 0 and @all[piece].kind is :closed { @all[piece].kind = :open }
  }
}
