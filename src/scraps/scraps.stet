// Drops scraps, which are the groups of faces that have too little area.

import math
import ../cracks/ledger { Fate, Ledger, is_accounted, sorted }
import ../space/geometry { Point }
import ../topology/edges { Edges }
import ../topology/groups { Groups }
import ../topology/mesh { Face, are_distinct }
import ../topology/pieces { has_face }
import ../welding/weld { Welding }

part proofs/scraps

// What's left of a Ledger once its scraps are gone.
pub data Remainder { faces: List<Face> = [], sources: List<Size> = [], fates: List<Fate> = [] }

pub fn drop(take account: Ledger, welding: Welding, scrap_size: F64) -> Remainder {
  proved require every fate in account.fates { has_original(fate, account.fates) }
  claim if scrap_size == 0.0 {
    result == Remainder { faces: account.faces, sources: account.sources, fates: account.fates }
  } else {
    result.is_left_of(account, welding.vertices, scrap_size)
  }

  claim result.has_fates_from(account) and are_distinct(result.faces)

  // No area is less than 0, so a caller who gives no size doesn't wait for a search.
  if scrap_size == 0.0 {
    return Remainder { faces: account.faces, sources: account.sources, fates: account.fates }
  }

  is_scrap = find(account.faces, welding.vertices, scrap_size)
  without(account, is_scrap, lie_on_scraps(welding.wholes, account, is_scrap))
}

fn without(account: Ledger, is_scrap: [Bool], is_on_scrap: [Bool]) -> Remainder {
  proved require is_scrap.size == account.faces.size
  claim result.lacks_just(is_scrap, account)
  claim result.has_fates_from(account) and are_distinct(result.faces)

  var rest = Remainder {}, new_ids = List<Size?>()
  for id, face in account.faces {
    invariant new_ids.size == id and rest.is_numbered_by(new_ids, is_scrap, account)

    if is_scrap[id] {
      new_ids.push(none)
    } else {
      new_ids.push(rest.faces.size)
      rest.faces.push(face)
      rest.sources.push(account.sources[id])
    }
  }

  for triangle, fate in account.fates {
    invariant rest.fates.size == triangle and are_renumbered(rest.fates, account.fates, new_ids)

    // These reasons say that the mesh has the triangle already, so a scrap's copy can't keep one.
    rest.fates.push(match fate {
      :dropped(:duplicate_of(original)) if rest.fates[original] is :dropped(_) => :dropped(:scrap)
      :dropped(:duplicate_of(_) | :covered) if is_on_scrap[triangle] => :dropped(:scrap)
      else => renumbered(fate, new_ids)
    })
  }

  proof stay_accounted(rest, new_ids, is_scrap, account)
  rest
}

// `new_ids` has each face's new position, or none for a scrap's.
fn renumbered(fate: Fate, new_ids: [Size?]) -> Fate {
  claim is_renumbered(result, fate, new_ids)

  match fate {
    :kept(face) => if new_ids[face] is some(id) { :kept(id) } else { :dropped(:scrap) }
    :split(faces) => {
      ids = faces.filter_map(face => new_ids[face])
      if ids.is_empty() { :dropped(:scrap) } else { :split(ids) }
    }
    :dropped(reason) => :dropped(reason)
  }
}

// Returns whether each triangle has the vertices of a scrap's face, or of a triangle that such
// faces cover.
fn lie_on_scraps(wholes: [Face?], account: Ledger, is_scrap: [Bool]) -> List<Bool> {
  var gone = Set<Face>()
  for id, face in account.faces {
    if is_scrap[id] { gone.add(sorted(face)) }
  }

  for triangle, parts in account.covered {
    if parts.all(part => gone.has(sorted(part))) {
      gone.add(sorted(wholes[triangle] else panic("a covered triangle is finite")))
    }
  }

  wholes.map(whole => whole is some(face) and gone.has(sorted(face)))
}

// Returns whether each face is in a scrap.
fn find(faces: [Face], vertices: [Point], scrap_size: F64) -> List<Bool> {
  proved require are_distinct(faces)
  claim marks_scraps(result, faces, vertices, scrap_size)

  found = Groups(Edges(faces, vertices.size), faces.size)
  is_small = found.all.map(group => area_of(group, faces, vertices) < scrap_size)
  found.group_of.map(group => is_small[group])
}

// The sum is exact, so that the order of the faces doesn't matter.
fn area_of(group: [Size], faces: [Face], vertices: [Point]) -> F64 {
  math.exact_sum(group.map(id => {
    [a, b, c] = faces[id]
    geometry.area([vertices[a], vertices[b], vertices[c]])
  }))
}

// Whether this has the account's faces in order, apart from just those that are in scraps.
pub spec fn Remainder.is_left_of(
  self,
  account: Ledger,
  vertices: [Point],
  scrap_size: F64,
) -> Bool {
  @has_fates_from(account) and any is_scrap: List<Bool> {
    marks_scraps(is_scrap, account.faces, vertices, scrap_size) and @lacks_just(is_scrap, account)
  }
}

spec fn Remainder.lacks_just(self, is_scrap: [Bool], account: Ledger) -> Bool {
  any new_ids: List<Size?> {
    new_ids.size == account.faces.size and @is_numbered_by(new_ids, is_scrap, account)
  }
}

spec fn Remainder.is_numbered_by(
  self,
  new_ids: [Size?],
  is_scrap: [Bool],
  account: Ledger,
) -> Bool {
  @sources.size == @faces.size
    and new_ids.size <= account.faces.size
    and (every at in 0..@faces.size { is_given(new_ids, at) })
    and every id, new_id in new_ids {
      if new_id is some(at) {
        is_scrap.get(id) == false
          and @faces.get(at) == account.faces[id]
          and @sources.get(at) == account.sources[id]
          and every earlier in 0..id { new_ids[earlier] is not some(before) or before < at }
      } else {
        is_scrap.get(id) == true
      }
    }
}

spec fn is_given(new_ids: [Size?], at: Int) -> Bool {
  any new_id in new_ids { new_id is some(given) and given == at }
}

// Whether each fate names just its triangle's faces, and is of the same kind as before, or a
// scrap's.
pub spec fn Remainder.has_fates_from(self, account: Ledger) -> Bool {
  @fates.size == account.fates.size
    and @sources.size == @faces.size
    and is_accounted(@fates, @sources)
    and every triangle, fate in @fates {
      @may_follow(fate, account.fates[triangle])
        and (fate is not :kept(id)
          or (account.fates[triangle] is :kept(face) and @faces[id] == account.faces[face]))
    }
}

spec fn Remainder.may_follow(self, fate: Fate, before: Fate) -> Bool {
  match fate {
    :kept(_) => before is :kept(_)
    :split(_) => before is :split(_)
    :dropped(:scrap) => before is not :dropped(:not_finite | :collapsed)
    :dropped(_) => fate == before and has_original(fate, @fates)
  }
}

// Whether the triangle that a duplicate names is in the mesh.
pub spec fn has_original(fate: Fate, fates: [Fate]) -> Bool {
  fate is not :dropped(:duplicate_of(original)) or fates.get(original) is some(:kept(_) | :split(_))
}

// Whether just the faces of groups with less area than the size are marked.
spec fn marks_scraps(is_scrap: [Bool], faces: [Face], vertices: [Point], scrap_size: F64) -> Bool {
  is_scrap.size == faces.size and any found: Groups {
    found.are_of(faces) and every face, group in found.group_of {
      is_scrap[face] == (area_of(found.all[group], faces, vertices) < scrap_size)
    }
  }
}
