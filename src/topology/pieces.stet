// Divides a mesh into connected pieces, and spreads one winding across each.

import ./edges { Edges, are_exact, join_the_corners }
import ./mesh { Ends, Face, Mesh, do_clash, do_differ, is_on_border, neighbors_at }
import ./sides { Side }

part proofs/pieces

pub type Kind = closed | open | one_sided

// Edges that have two faces, but where solids only touch.
pub type Contacts = Set<Ends>

// Faces that are joined by edges with exactly two faces, other than contacts. An overshared edge
// joins nothing, since it doesn't say which of its faces belong together.
pub data Piece { faces: List<Size>, kind: Kind }

pub data Pieces {
  all: List<Piece>,
  // The piece that each face is in.
  piece_of: List<Size>,
  // Whether each face winds against its piece's first face. It means nothing in a one-sided piece.
  is_opposed: List<Bool>,
}

// Both the pieces and their faces come out in the order of the mesh's faces.
pub fn Pieces.new(edges: Edges, face_count: Size, contacts: Contacts) -> Pieces {
  proved require face_count == edges.faces.size
  claim result.are_of(edges.faces, contacts)

  var spread = Spread(edges, face_count, contacts)
  spec found = spread
  for edge in 0..edges.count() {
    invariant every piece, kind in spread.kinds {
      (kind is :one_sided) == (found.kinds[piece] is :one_sided)
    }

    sides = edges.sides_of(edge)
    if sides.size != 2 or contacts.has(edges.ends(edge)) { spread.mark_open(sides) }
  }

  Spread { kinds, piece_of, is_opposed, .. } = take spread
  var all = kinds.map(kind => Piece { faces: [], kind })
  for face, piece in piece_of {
    invariant all.size == kinds.size and every id, each in all {
      each.kind == kinds[id] and every member in each.faces { piece_of.get(member) == id }
    }

    invariant every earlier in 0..face { has_face(all[piece_of[earlier]].faces, earlier) }

    all[piece].faces.push(face)
  }

  prove every piece in all { is_connected(piece.faces, edges.faces, contacts) }
  prove every id, piece in all {
    if piece.kind is :one_sided { cannot_agree(piece.faces, edges.faces, contacts) }
  } by {
    prove found.always_clashes(id, edges.faces, contacts)
  }

  Pieces { all, piece_of, is_opposed }
}

// Returns whether each piece has a vertex whose edges all have two faces. A strip, a fin or a
// fragment has none.
pub fn Pieces.have_interiors(self, owner: Mesh, edges: Edges) -> List<Bool> {
  var is_interior = List.filled(owner.vertices.size, true)
  for edge in 0..edges.count() {
    if edges.sides_of(edge).size == 2 { continue }
    (low, high) = edges.ends(edge)
    for end in [low, high] { is_interior[end] = false }
  }

  @all.map(piece => piece.faces.any(face => owner.faces[face].any(vertex => is_interior[vertex])))
}

// The pieces while they're being found.
type Spread {
  kinds: List<Kind>,
  piece_of: List<Size>,
  is_opposed: List<Bool>,
  is_reached: List<Bool>,
}
  claim @piece_of.size == @is_reached.size and @is_opposed.size == @is_reached.size

fn Spread.new(edges: Edges, face_count: Size, contacts: Contacts) -> Spread {
  proved require face_count == edges.faces.size
  claim result.is_sound(edges.faces, contacts)
    and every is_reached in result.is_reached { is_reached }

  var spread = Spread {
    kinds: [],
    piece_of: List<Size>.filled(face_count, 0),
    is_opposed: List.filled(face_count, false),
    is_reached: List.filled(face_count, false),
  }

  for face in 0..face_count {
    if not spread.is_reached[face] { spread.add_piece(face, edges, contacts) }
  }

  spread
}

// Adds the piece that holds `first`.
fn Spread.add_piece(edit self, first: Size, edges: Edges, contacts: Contacts) {
  proved require @is_sound(edges.faces, contacts) and @is_reached.get(first) == false
  claim @is_sound(edges.faces, contacts) and @is_reached[first] and @extends(old self)

  var kind = Kind.closed, pending: List<Size> = [first]
  @reach(first, false)
  while pending.pop() is some(face) {
    invariant @is_growing(old self, first, kind, edges.faces, contacts)
    invariant every waiting in pending { @is_in(waiting, @kinds.size) }
    invariant every done in 0..@is_reached.size {
      if @is_in(done, @kinds.size) and not has_face(pending, done) {
        every corner in 0..3 { @is_settled(done, corner, kind, edges.faces, contacts) }
      }
    }

    for corner in 0..3 {
      invariant @is_growing(old self, first, kind, edges.faces, contacts)
        and @is_in(face, @kinds.size)
      invariant every done in 0..@is_reached.size {
        if @is_in(done, @kinds.size) and not has_face(pending, done) {
          every side in 0..3 {
            (done == face and side >= corner)
              or @is_settled(done, side, kind, edges.faces, contacts)
          }
        }
      }

      if is_at_contact(face, corner, edges, contacts) { continue }
      (neighbor, is_clash) = across(face, corner, edges) else continue
      spec (a, b) = (edges.faces[face][corner], edges.faces[face][(corner + 1) % 3])
      prove joined_at(edges.faces, contacts, a, b) == neighbors_at(edges.faces, a, b)
      is_opposed = @is_opposed[face] != is_clash
      if not @is_reached[neighbor] {
        @reach(neighbor, is_opposed)
        pending.push(neighbor)
      } else if @is_opposed[neighbor] != is_opposed {
        kind = :one_sided
      }
    }
  }

  prove every a: Size {
    every b: Size {
      if joined_at(edges.faces, contacts, a, b) is some((one, other))
          and (@is_in(one, @kinds.size) or @is_in(other, @kinds.size)) {
        @is_joined(a, b, @kinds.size, kind, edges.faces, contacts)
      }
    }
  }

  @kinds.push(kind)
}

fn Spread.reach(edit self, face: Size, is_opposed: Bool) {
  @is_reached[face] = true
  @piece_of[face] = @kinds.size
  @is_opposed[face] = is_opposed
}

// Returns the only other face at one of a face's sides, and whether the two clash. Faces that agree
// run along their shared edge in opposite directions.
pub fn across(face: Size, corner: Size, edges: Edges) -> (Size, Bool)? {
  proved require face < edges.faces.size and corner < 3
  spec a = edges.faces[face][corner]
  spec b = edges.faces[face][(corner + 1) % 3]
  claim if neighbors_at(edges.faces, a, b) is some((one, other)) {
    result is some((neighbor, is_clash))
      and is_clash == do_clash(edges.faces, a, b)
      and ((one == face and other == neighbor) or (one == neighbor and other == face))
  } else {
    result is none
  }

  proof are_exact(edges)
  [one, other] = edges.sides_of(edges.around(face)[corner]) else return none
  (if one.face == face { other.face } else { one.face }, one.from == other.from)
}

// Whether one of a face's sides is on a contact.
fn is_at_contact(face: Size, corner: Size, edges: Edges, contacts: Contacts) -> Bool {
  proved require face < edges.faces.size and corner < 3
  claim result
    == is_contact(contacts, edges.faces[face][corner], edges.faces[face][(corner + 1) % 3])

  proof join_the_corners(edges, face)
  contacts.has(edges.ends(edges.around(face)[corner]))
}

// A piece is open if it runs along some edge more often in one direction than in the other. So a
// solid is still closed when a fin or another solid shares one of its edges.
fn Spread.mark_open(edit self, sides: [Side]) {
  var balances = Map<Size, Int>()
  for side in sides {
    is_rising = (side.from < side.to) != @is_opposed[side.face]
    balances.get_or_insert(@piece_of[side.face], 0) += if is_rising { 1 } else { -1 }
  }

  for piece, balance in balances {
    if balance != 0 and @kinds[piece] is :closed { @kinds[piece] = :open }
  }
}

pub spec fn is_contact(contacts: Contacts, a: Size, b: Size) -> Bool {
  contacts.has((min(a, b), max(a, b)))
}

// Whether both ends of each contact are on borders.
pub spec fn span_borders(contacts: Contacts, faces: [Face]) -> Bool {
  every a: Size {
    every b: Size {
      if contacts.has((a, b)) { is_on_border(faces, a) and is_on_border(faces, b) }
    }
  }
}

// Returns the two faces that an edge joins, if it joins any.
pub spec fn joined_at(faces: [Face], contacts: Contacts, a: Size, b: Size) -> (Int, Int)? {
  if is_contact(contacts, a, b) { none } else { neighbors_at(faces, a, b) }
}

// Whether these are the mesh's pieces, and `is_opposed` orients each of those that can be oriented.
pub spec fn Pieces.are_of(self, faces: [Face], contacts: Contacts) -> Bool {
  @piece_of.size == faces.size
    and @is_opposed.size == faces.size
    and (every face, id in @piece_of { id < @all.size and has_face(@all[id].faces, face) })
    and (every id, piece in @all {
      (every face in piece.faces { @piece_of.get(face) == id })
        and is_connected(piece.faces, faces, contacts)
        and (piece.kind is not :one_sided or cannot_agree(piece.faces, faces, contacts))
    })
    and every a: Size {
      every b: Size {
        if joined_at(faces, contacts, a, b) is some((one, other)) {
          @piece_of[one] == @piece_of[other]
            and (@all[@piece_of[one]].kind is :one_sided
              or do_clash(faces, a, b) == do_differ(@is_opposed, one, other))
        }
      }
    }
}

pub spec fn has_face(piece: [Size], face: Int) -> Bool {
  any member in piece { member == face }
}

// Whether any marking that treats all neighbors alike has to treat the whole piece alike.
pub spec fn is_connected(piece: [Size], faces: [Face], contacts: Contacts) -> Bool {
  every marks: List<Bool> {
    if treats_neighbors_alike(marks, faces, contacts) {
      every one in piece {
        every other in piece { not do_differ(marks, one, other) }
      }
    }
  }
}

spec fn treats_neighbors_alike(marks: [Bool], faces: [Face], contacts: Contacts) -> Bool {
  every a: Size {
    every b: Size {
      joined_at(faces, contacts, a, b) is not some((one, other)) or not do_differ(marks, one, other)
    }
  }
}

// Whether two of a piece's faces clash, whichever faces are flipped.
pub spec fn cannot_agree(piece: [Size], faces: [Face], contacts: Contacts) -> Bool {
  every flipped: List<Bool> {
    any face in piece { would_clash(face, flipped, faces, contacts) }
  }
}

pub spec fn would_clash(face: Int, flipped: [Bool], faces: [Face], contacts: Contacts) -> Bool {
  any a: Size {
    any b: Size {
      joined_at(faces, contacts, a, b) is some((one, other))
        and (one == face or other == face)
        and do_clash(faces, a, b) != do_differ(flipped, one, other)
    }
  }
}
