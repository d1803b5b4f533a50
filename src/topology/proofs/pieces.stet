// What holds while the pieces are being found.

part of pieces

spec fn Spread.is_in(self, face: Int, piece: Int) -> Bool {
  0 <= face < @is_reached.size and @is_reached[face] and @piece_of[face] == piece
}

// Whether the pieces so far are whole and right.
spec fn Spread.is_sound(self, faces: [Face], contacts: Contacts) -> Bool {
  @is_reached.size == faces.size
    and (every face, is_reached in @is_reached { not is_reached or @piece_of[face] < @kinds.size })
    and (every piece, kind in @kinds {
      kind is not :one_sided or @always_clashes(piece, faces, contacts)
    })
    and (every marks: List<Bool> {
      if treats_neighbors_alike(marks, faces, contacts) {
        every one, piece in @piece_of {
          every other in 0..faces.size {
            if @is_in(one, piece) and @is_in(other, piece) { not do_differ(marks, one, other) }
          }
        }
      }
    })
    and every a: Size {
      every b: Size {
        if joined_at(faces, contacts, a, b) is some((one, other))
            and (@is_reached[one] or @is_reached[other]) {
          @is_reached[one]
            and @is_joined(a, b, @piece_of[one], @kinds[@piece_of[one]], faces, contacts)
        }
      }
    }
}

spec fn Spread.always_clashes(self, piece: Int, faces: [Face], contacts: Contacts) -> Bool {
  every flipped: List<Bool> {
    any face in 0..faces.size {
      @is_in(face, piece) and would_clash(face, flipped, faces, contacts)
    }
  }
}

// Whether any neighbors at an edge are both in the piece, and `is_opposed` is right about them.
spec fn Spread.is_joined(
  self,
  a: Size,
  b: Size,
  piece: Int,
  kind: Kind,
  faces: [Face],
  contacts: Contacts,
) -> Bool {
  if joined_at(faces, contacts, a, b) is some((one, other)) {
    @is_in(one, piece)
      and @is_in(other, piece)
      and (kind is :one_sided or do_clash(faces, a, b) == do_differ(@is_opposed, one, other))
  } else {
    true
  }
}

spec fn Spread.is_settled(
  self,
  face: Int,
  corner: Int,
  kind: Kind,
  faces: [Face],
  contacts: Contacts,
) -> Bool {
  0 <= face < faces.size
    and 0 <= corner < 3
    and @is_joined(
      faces[face][corner],
      faces[face][(corner + 1) % 3],
      @kinds.size,
      kind,
      faces,
      contacts,
    )
}

// Whether the faces that had been reached are as they were, and any others are in the next piece.
spec fn Spread.extends(self, before: Spread) -> Bool {
  @is_reached.size == before.is_reached.size and every face, was_reached in before.is_reached {
    if was_reached {
      @is_in(face, before.piece_of[face]) and @is_opposed[face] == before.is_opposed[face]
    } else {
      not @is_reached[face] or @piece_of[face] == before.kinds.size
    }
  }
}

// What holds while a piece spreads from `first`. Its faces are joined to that one, and any flips
// that leave no clash among them have to follow `is_opposed`.
spec fn Spread.is_growing(
  self,
  before: Spread,
  first: Size,
  kind: Kind,
  faces: [Face],
  contacts: Contacts,
) -> Bool {
  @extends(before)
    and @kinds == before.kinds
    and @is_in(first, @kinds.size)
    and (every marks: List<Bool> {
      if treats_neighbors_alike(marks, faces, contacts) {
        every face in 0..faces.size {
          if @is_in(face, @kinds.size) { not do_differ(marks, first, face) }
        }
      }
    })
    and every flipped: List<Bool> {
      (any face in 0..faces.size {
        @is_in(face, @kinds.size) and would_clash(face, flipped, faces, contacts)
      })
        or (kind is not :one_sided and every face in 0..faces.size {
          if @is_in(face, @kinds.size) { @is_opposed[face] == do_differ(flipped, first, face) }
        })
    }
}
