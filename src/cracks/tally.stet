// Counts a mesh's open and overshared edges, while faces come and go.

import ../topology/mesh { Ends, Face }

pub type Tally {
  pub readonly open: Int = 0,
  pub readonly overshared: Int = 0,
  // The keys of both are sorted vertices. Copies of a face count as one, as they do in the mesh.
  copies: Map<Face, Int> = Map(),
  face_counts: Map<Ends, Int> = Map(),
}

pub fn Tally.new() -> Tally { Tally {} }

pub fn Tally.face_count(self, edge: Ends) -> Int { @face_counts.get(edge) else 0 }

pub fn Tally.add(edit self, faces: [Face]) {
  for face in faces { @change(face, 1) }
}

// The faces have to have been added.
pub fn Tally.remove(edit self, faces: [Face]) {
  for face in faces { @change(face, -1) }
}

fn Tally.change(edit self, take face: Face, step: Int) {
  face.sort()
  edit copies = @copies.get_or_insert(face, 0)
  was_present = copies > 0
  copies += step
  if (copies > 0) == was_present { return }

  [a, b, c] = face
  for edge in [(a, b), (b, c), (a, c)] {
    edit count = @face_counts.get_or_insert(edge, 0)
    @open += Int(count + step == 1) - Int(count == 1)
    @overshared += Int(count + step > 2) - Int(count > 2)
    count += step
  }
}
