// Divides a mesh into connected pieces, and spreads one winding across each.

import ./edges { Edges }
import ./sides { Side }

pub type Kind = closed | open | one_sided

// Faces that are joined by edges with exactly two faces. An overshared edge joins nothing, since
// it doesn't say which of its faces belong together.
pub data Piece { faces: List<Size>, kind: Kind }

pub data Pieces {
  all: List<Piece>,
  // The piece that each face is in.
  piece_of: List<Size>,
  // Whether each face winds against its piece's first face. It means nothing in a one-sided piece.
  is_opposed: List<Bool>,
}

// Both the pieces and their faces come out in the order of the mesh's faces.
pub fn Pieces.new(edges: Edges, face_count: Size) -> Pieces {
  claim result.piece_of.size == face_count
  claim every id, piece in result.all {
    every face in piece.faces { result.piece_of.get(face) == id }
  }

  var spread = Spread {
    kinds: [],
    piece_of: List<Size>.filled(face_count, 0),
    is_opposed: List.filled(face_count, false),
  }

  var is_reached = List.filled(face_count, false)
  for face in 0..face_count {
    if not is_reached[face] { spread.add_piece(face, edges, edit is_reached) }
  }

  for edge in 0..edges.count() {
    sides = edges.sides_of(edge)
    if sides.size != 2 { spread.mark_open(sides) }
  }

  Spread { kinds, piece_of, is_opposed } = take spread
  var all = kinds.map(kind => Piece { faces: [], kind })
  for face, piece in piece_of { all[piece].faces.push(face) }
  Pieces { all, piece_of, is_opposed }
}

// The pieces while they're being found.
type Spread { kinds: List<Kind>, piece_of: List<Size>, is_opposed: List<Bool> }

// Adds the piece that holds `first`.
fn Spread.add_piece(edit self, first: Size, edges: Edges, edit is_reached: [Bool]) {
  var kind = Kind.closed, pending: List<Size> = [first]
  is_reached[first] = true
  while pending.pop() is some(face) {
    @piece_of[face] = @kinds.size
    for edge in edges.around(face) {
      [one, other] = edges.sides_of(edge) else continue
      neighbor = if one.face == face { other.face } else { one.face }

      // Faces that agree run along their shared edge in opposite directions.
      is_opposed = @is_opposed[face] != (one.from == other.from)
      if not is_reached[neighbor] {
        is_reached[neighbor] = true
        @is_opposed[neighbor] = is_opposed
        pending.push(neighbor)
      } else if @is_opposed[neighbor] != is_opposed {
        kind = :one_sided
      }
    }
  }

  @kinds.push(kind)
}

// A piece is open if it runs along some edge more often in one direction than in the other. So a
// solid is still closed when a fin or another solid shares one of its edges.
fn Spread.mark_open(edit self, sides: [Side]) {
  var balances = Map<Size, Int>()
  for side in sides {
    is_rising = (side.from < side.to) != @is_opposed[side.face]
    balances.get_or_insert(@piece_of[side.face], 0) += if is_rising { 1 } else { -1 }
  }

  for piece, balance in balances {
    if balance != 0 and @kinds[piece] is :closed { @kinds[piece] = :open }
  }
}
