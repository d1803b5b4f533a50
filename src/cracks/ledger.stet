// Collects a mesh's faces, and keeps account of what became of each triangle.

import ../topology/mesh { Face, is_collapsed, repeats }

// What became of a triangle. The numbers are positions in the mesh's faces.
pub type Fate =
  | kept(Size)
  // This leaves out any part that repeats a face of an earlier triangle.
  | split(List<Size>)
  | dropped(Reason)

pub type Reason =
  // A coordinate was NaN or infinite.
  | not_finite
  // The triangle shrank to a line or a point.
  | collapsed
  // This earlier triangle, or one of its parts, has the same three vertices, in either winding.
  | duplicate_of(Size)
  // The triangle was split, and earlier triangles already have all of its parts.
  | covered
  // The triangle was in a group of faces with less area than the scrap size, or only repeated such
  // a group's faces.
  | scrap

Fate is Shown {
  fn text(self) -> Text {
    match self {
      :kept(face) => "kept as face {face}"
      :split(faces) => "split into faces {faces}"
      :dropped(:not_finite) => "dropped, since a coordinate isn't finite"
      :dropped(:collapsed) => "dropped, since it collapsed"
      :dropped(:duplicate_of(original)) => "dropped, since it repeats triangle {original}"
      :dropped(:covered) => "dropped, since other triangles cover it"
      :dropped(:scrap) => "dropped, since it's part of a scrap"
    }
  }
}

pub type Ledger {
  pub readonly faces: List<Face> = [],
  // The triangle that each face came from.
  pub readonly sources: List<Size> = [],
  pub readonly fates: List<Fate> = [],
  // The parts of each triangle that `split` dropped as covered.
  pub readonly covered: Map<Size, List<Face>> = Map(),
  // The source of each face, by its sorted vertices.
  owners: Map<Face, Size> = Map(),
}
  claim @sources.size == @faces.size and is_accounted(@fates, @sources)
  claim mesh.are_distinct(@faces) and every face in @faces { @owners.has(sorted(face)) }
  claim every key, owner in @owners {
    any id, face in @faces { sorted(face) == key and @sources[id] == owner }
  }

pub fn Ledger.new() -> Ledger { Ledger {} }

// Each of drop, keep and split records the next triangle.
pub fn Ledger.drop(edit self, reason: Reason) {
  claim @follows(old self) and @fates.last() == :dropped(reason)

  @fates.push(:dropped(reason))
}

// Keeps the triangle as one face, unless that's collapsed or a duplicate.
pub fn Ledger.keep(edit self, face: Face) {
  claim @follows(old self)
  claim match @fates[old @fates.size] {
    :kept(id) => @faces[id] == face
    :dropped(:collapsed) => is_collapsed(face)
    :dropped(:duplicate_of(original)) =>
      not is_collapsed(face) and (old self).has_from(original, face)
    else => false
  }

  if is_collapsed(face) {
    @drop(:collapsed)
  } else if @owners.get(sorted(face)) is some(owner) {
    @drop(:duplicate_of(owner))
  } else {
    @owners[sorted(face)] = @fates.size
    @sources.push(@fates.size)
    @fates.push(:kept(@faces.size))
    @faces.push(face)
  }
}

// Replaces the triangle by those of its parts that aren't duplicates.
pub fn Ledger.split(edit self, parts: [Face]) {
  require parts.all(part => not is_collapsed(part))
  claim @follows(old self) and @has_split(old @fates.size, parts)

  var added = List<Size>()
  for part in parts {
    if @owners.has(sorted(part)) { continue }
    @owners[sorted(part)] = @fates.size
    @sources.push(@fates.size)
    added.push(@faces.size)
    @faces.push(part)
  }

  reason: Reason = if parts.is_empty() { :collapsed } else { :covered }
  if added.is_empty() and reason is :covered { @covered[@fates.size] = parts }
  @fates.push(if added.is_empty() { :dropped(reason) } else { :split(added) })
}

pub fn sorted(face: Face) -> Face {
  [a, b, c] = face
  (low, high) = (min(a, b), max(a, b))
  if c < low { [c, low, high] } else if c < high { [low, c, high] } else { [low, high, c] }
}

// A triangle's fate names exactly the faces that came from it, and a split has at least one.
pub spec fn is_accounted(fates: [Fate], sources: [Size]) -> Bool {
  (every face, source in sources { source < fates.size and names(fates[source], face) })
    and every triangle, fate in fates {
      match fate {
        :kept(face) => sources.get(face) == triangle
        :split(faces) => faces.size > 0 and every face in faces { sources.get(face) == triangle }
        :dropped(_) => true
      }
    }
}

spec fn names(fate: Fate, face: Int) -> Bool {
  match fate {
    :kept(only) => only == face
    :split(faces) => any part in faces { part == face }
    :dropped(_) => false
  }
}

// Whether one of a triangle's faces has these three vertices.
pub spec fn Ledger.has_from(self, triangle: Int, face: Face) -> Bool {
  any id, other in @faces { @sources[id] == triangle and repeats(face, other) }
}

// Whether each part has the vertices of a face that came from an earlier triangle than this one.
pub spec fn Ledger.has_all_before(self, triangle: Int, parts: [Face]) -> Bool {
  every part in parts {
    any id, other in @faces { @sources[id] < triangle and repeats(part, other) }
  }
}

// Whether a triangle's fate is what comes of splitting it into these parts.
pub spec fn Ledger.has_split(self, triangle: Int, parts: [Face]) -> Bool {
  fate = @fates.get(triangle) else return false
  match fate {
    :split(ids) => @has_all_before(triangle + 1, parts)
      and every id in ids { parts.has(@faces[id]) }
    :dropped(:collapsed) => parts.size == 0
    :dropped(:covered) => parts.size > 0 and @has_all_before(triangle, parts)
    else => false
  }
}

// Whether this has one more triangle than `before`, and the earlier ones are as they were.
pub spec fn Ledger.follows(self, before: Ledger) -> Bool {
  @fates.size == before.fates.size + 1
    and before.fates.is_prefix_of(@fates)
    and before.faces.is_prefix_of(@faces)
    and before.sources.is_prefix_of(@sources)
}
