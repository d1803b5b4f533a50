// Checks what filling has made, on every call. Only a bug can make a check panic, and the claims
// about a filled mesh rest on them.

import ../cracks/ledger { sorted }
import ../topology/edges { Edges, are_exact }
import ../topology/mesh { Face, are_distinct, do_clash, faces_at, is_collapsed, is_on_border }
import ../topology/pieces { Contacts, span_borders }

pub fn check_distinct(faces: [Face]) {
  claim are_distinct(faces)

  var seen = Set<Face>()
  for id, face in faces {
    invariant are_distinct(faces[..id])
      and every earlier in 0..id { seen.has(sorted(faces[earlier])) }

    if is_collapsed(face) or seen.has(sorted(face)) { panic("a patch repeats no face or vertex") }
    seen.add(sorted(face))
  }
}

pub fn check_contacts(contacts: Contacts, edges: Edges) {
  claim span_borders(contacts, edges.faces)

  proof are_exact(edges)
  var on_border = Set<Size>()
  for edge in 0..edges.count() {
    invariant every vertex in on_border { is_on_border(edges.faces, vertex) }

    [side] = edges.sides_of(edge) else continue
    on_border.add(side.from)
    on_border.add(side.to)
  }

  if not contacts.all(((a, b)) => on_border.has(a) and on_border.has(b)) {
    panic("the borders at a contact's ends stay open")
  }
}

// The faces from `patch_start` to `face_count` are the patches'.
pub fn check_sealed(edges: Edges, patch_start: Size, face_count: Size) {
  proved require face_count == edges.faces.size
  claim every face in patch_start..face_count { is_sealed(edges.faces, face) }

  for face in patch_start..face_count {
    for corner in 0..3 {
      invariant every earlier in 0..corner { is_sealed_at(edges.faces, face, earlier) }

      if pieces.across(face, corner, edges) is not some((_, false)) {
        panic("each edge of a patch has two faces, which agree")
      }
    }
  }
}

// Whether each of a face's edges has exactly two faces, and they agree.
pub spec fn is_sealed(faces: [Face], id: Int) -> Bool {
  every corner in 0..3 { is_sealed_at(faces, id, corner) }
}

spec fn is_sealed_at(faces: [Face], id: Int, corner: Int) -> Bool {
  faces.get(id) is some(face)
    and 0 <= corner < 3
    and faces_at(faces, face[corner], face[(corner + 1) % 3]).size == 2
    and not do_clash(faces, face[corner], face[(corner + 1) % 3])
}
