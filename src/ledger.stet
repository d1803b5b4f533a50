// Collects a mesh's faces, and keeps account of what became of each triangle.

import ./mesh { Face, is_collapsed }

// What became of a triangle. The numbers are positions in the mesh's faces.
pub type Fate =
  | kept(Size)
  // This leaves out any part that repeats a face of an earlier triangle.
  | split(List<Size>)
  | dropped(Reason)

pub type Reason =
  // A coordinate was NaN or infinite.
  | not_finite
  // The triangle shrank to a line or a point.
  | collapsed
  // This earlier triangle already has a face with the same three vertices, in either winding.
  | duplicate_of(Size)
  // The triangle was split, and earlier triangles already have all of its parts.
  | covered

Fate is Shown {
  fn text(self) -> Text {
    match self {
      :kept(face) => "kept as face {face}"
      :split(faces) => "split into faces {faces}"
      :dropped(:not_finite) => "dropped, since a coordinate isn't finite"
      :dropped(:collapsed) => "dropped, since it collapsed"
      :dropped(:duplicate_of(original)) => "dropped, since it repeats triangle {original}"
      :dropped(:covered) => "dropped, since other triangles cover it"
    }
  }
}

pub type Ledger {
  pub readonly faces: List<Face> = [],
  // The triangle that each face came from.
  pub readonly sources: List<Size> = [],
  pub readonly fates: List<Fate> = [],
  // The source of each face, by its sorted vertices.
  owners: Map<Face, Size> = Map(),
}
  claim @sources.size == @faces.size and is_accounted(@fates, @sources)
  claim mesh.are_distinct(@faces) and every face in @faces { @owners.has(sorted(face)) }

pub fn Ledger.new() -> Ledger { Ledger {} }

// Each of drop, keep and split records the next triangle.
pub fn Ledger.drop(edit self, reason: Reason) {
  claim @follows(old self, none)

  @fates.push(:dropped(reason))
}

// Keeps the triangle as one face, unless that's collapsed or a duplicate.
pub fn Ledger.keep(edit self, face: Face) {
  claim @follows(old self, face)

  if is_collapsed(face) {
    @drop(:collapsed)
  } else if @owners.get(sorted(face)) is some(owner) {
    @drop(:duplicate_of(owner))
  } else {
    @owners[sorted(face)] = @fates.size
    @sources.push(@fates.size)
    @fates.push(:kept(@faces.size))
    @faces.push(face)
  }
}

// Replaces the triangle by those of its parts that aren't duplicates.
pub fn Ledger.split(edit self, parts: [Face]) {
  require parts.all(part => not is_collapsed(part))
  claim @follows(old self, none)

  var added = List<Size>()
  for part in parts {
    if @owners.has(sorted(part)) { continue }
    @owners[sorted(part)] = @fates.size
    @sources.push(@fates.size)
    added.push(@faces.size)
    @faces.push(part)
  }

  reason: Reason = if parts.is_empty() { :collapsed } else { :covered }
  @fates.push(if added.is_empty() { :dropped(reason) } else { :split(added) })
}

fn sorted(face: Face) -> Face {
  [a, b, c] = face
  (low, high) = (min(a, b), max(a, b))
  if c < low { [c, low, high] } else if c < high { [low, c, high] } else { [low, high, c] }
}

// A triangle's fate names exactly the faces that came from it, and a split has at least one.
pub spec fn is_accounted(fates: [Fate], sources: [Size]) -> Bool {
  (every face, source in sources { source < fates.size and names(fates[source], face) })
    and every triangle, fate in fates {
      match fate {
        :kept(face) => sources.get(face) == triangle
        :split(faces) => faces.size > 0 and every face in faces { sources.get(face) == triangle }
        :dropped(_) => true
      }
    }
}

spec fn names(fate: Fate, face: Int) -> Bool {
  match fate {
    :kept(only) => only == face
    :split(faces) => any part in faces { part == face }
    :dropped(_) => false
  }
}

// Returns the face of a triangle that was kept whole.
pub spec fn Ledger.kept_face(self, triangle: Int) -> Face? {
  if @fates.get(triangle) is some(:kept(face)) { @faces.get(face) } else { none }
}

// Whether this has one more triangle than `before`, and the earlier ones' kept faces are the same.
// If the new triangle was kept, its face is `kept`.
spec fn Ledger.follows(self, before: Ledger, kept: Face?) -> Bool {
  @fates.size == before.fates.size + 1
    and (@kept_face(before.fates.size) is none or @kept_face(before.fates.size) == kept)
    and every triangle in 0..before.fates.size {
      @kept_face(triangle) == before.kept_face(triangle)
    }
}
