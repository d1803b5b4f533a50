// Lemmas about a report, and what holds while open sides are put in borders.

part of defects

pub proof fn clean_means_watertight(listed: Report, faces: [Face], contacts: Contacts) {
  require lists_open_edges(listed.borders, faces),
    lists_overshared_edges(listed.overshared_edges, faces)
  require lists_one_sided_pieces(listed.one_sided_pieces, faces, contacts)
  require span_borders(contacts, faces)
  claim listed.is_clean() == mesh.is_watertight(faces)
}

pub proof fn stays_one_sided(
  piece: OneSidedPiece,
  faces: [Face],
  contacts: Contacts,
  flipped: [Bool],
) {
  require mesh.are_distinct(faces), piece.is_true_of(faces, contacts)
  require every face in piece.faces { flipped.get(face) == false }

  spec after = mesh.all_wound(faces, flipped)
  claim piece.is_true_of(after, contacts)

  prove every a: Size {
    every b: Size { faces_at(after, a, b) == faces_at(faces, a, b) }
  }

  prove is_connected(piece.faces, after, contacts)
  prove cannot_agree(piece.faces, after, contacts)
}

spec fn has_side_between(sides: [Side?], a: Size, b: Size) -> Bool {
  any slot in sides { slot is some(side) and is_pair(side.from, side.to, a, b) }
}

spec fn none_leaves(sides: [Side?], vertex: Size) -> Bool {
  every slot in sides { slot is not some(side) or side.from != vertex }
}

spec fn has_only_lost(after: [Side?], before: [Side?]) -> Bool {
  after.size == before.size and every id, slot in after { slot is none or slot == before[id] }
}

// Whether the sides that were taken are on the borders, and nothing else is.
spec fn are_moved(before: [Side?], after: [Side?], borders: [Border]) -> Bool {
  have_edges(borders) and has_only_lost(after, before) and every a: Size {
    every b: Size {
      has_side_between(before, a, b)
        == (has_side_between(after, a, b) or is_on_a_border(borders, a, b))
    }
  }
}

spec fn are_walked(before: [Side?], after: [Side?], walk: [Size]) -> Bool {
  has_only_lost(after, before) and every a: Size {
    every b: Size {
      has_side_between(before, a, b) == (has_side_between(after, a, b) or has_step(walk, a, b))
    }
  }
}
