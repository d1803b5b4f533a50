// Tries the landings that weren't chosen as stops, and finds those that would mend something.
//
// Stops are chosen by which edges lack a neighbor. That misses a crack whose lip is paired with a
// fin, or that has slivers in it. Here the faces are really split, and the defects are counted.

import graph { UnionFind }
import ../space/geometry { Point }
import ../topology/edges { Edges }
import ../topology/facings { Facing }
import ../topology/mesh { Face, sorted_ends }
import ./landings { Landing, are_among }
import ./stops { Stops, Stretch }
import ./subdivide { subdivide }
import ./tally { Tally }

type Trial {
  faces: [Face],
  vertices: [Point],
  edges: read Edges,
  // An edge that's in `taken` has the stops in `full`, and any other has those in `chosen`.
  chosen: read Stops,
  full: read Stops,
  taken: Set<Size> = Set(),
  tally: Tally = Tally(),
}

pub fn worth_splitting(
  landings: [Landing],
  chosen: Stops,
  faces: [Face],
  edges: Edges,
  vertices: [Point],
) -> List<Landing> {
  claim are_among(result, landings)

  left = landings.filter(
    landing => landing.is_shortening and chosen.stretch_at(landing, edges) is not none
  )
  if left.is_empty() { return [] }

  var full = copy chosen
  full.add(left, edges)
  candidates = Set.of(left.map(landing => landing.edge)).keys()
  var trial = Trial { faces, vertices, edges, chosen, full }
  near = trial.faces_near(candidates)
  for face in near { trial.tally.add(trial.parts(face)) }
  twisted = trial.twisted_among(near)
  for bundle in bundles(candidates, full, edges) { trial.attempt(bundle, twisted) }
  left.filter(landing => trial.taken.has(landing.edge))
}

// Groups the edges that would share a stretch, since splitting only some would part them.
fn bundles(candidates: [Size], full: Stops, edges: Edges) -> List<List<Size>> {
  var sets = UnionFind(), by_stretch = Map<Stretch, Size>()
  for edge in candidates {
    for stretch in full.stretches_of(edge, edges) {
      _ = sets.union(by_stretch.get_or_insert(stretch, edge), edge)
    }
  }

  labels = sets.labels(edges.count())
  candidates.group_by(edge => labels[edge]).values()
}

// Returns the faces that could meet those along the candidates. The rest can't affect a choice.
fn Trial.faces_near(self, candidates: [Size]) -> List<Size> {
  var is_near = List.filled(@vertices.size, false)
  for face in @faces_along(candidates) {
    for vertex in @full_outline(face) { is_near[vertex] = true }
  }

  ids = List<Size>.filled_by(@faces.size, id => id)
  ids.filter(face => @full_outline(face).any(vertex => is_near[vertex]))
}

// Returns those of the faces that make a one-sided surface. Slivers in a crack do, if they're
// joined to one lip for part of the way and to the other for the rest.
fn Trial.twisted_among(self, near: [Size]) -> Set<Size> {
  // Each part starts as a piece of its own. `rising` is the facing from which a side runs toward
  // its higher vertex, and it joins the neighbor's facing from which that side runs back.
  var sets = UnionFind(), sources = List<Size>(), rising_at = Map<Stretch, Facing>()
  for face in near {
    for [a, b, c] in @parts(face) {
      for (from, to) in [(a, b), (b, c), (c, a)] {
        stretch = sorted_ends(from, to)
        if @tally.face_count(stretch) != 2 { continue }
        rising = Facing { piece: sources.size, is_back: from > to }
        if rising_at.swap_remove(stretch) is some(other) {
          _ = sets.union(rising.number(), other.opposite().number())
          _ = sets.union(rising.opposite().number(), other.number())
        } else {
          rising_at[stretch] = rising
        }
      }

      sources.push(face)
    }
  }

  var twisted = Set<Size>()
  for part, face in sources {
    front = sets.find(Facing.front(part).number())
    back = sets.find(Facing.back(part).number())
    if front == back { twisted.add(face) }
  }

  twisted
}

// Takes a bundle if it closes a plain crack, or may mend something and does no harm.
fn Trial.attempt(edit self, bundle: [Size], twisted: Set<Size>) {
  (open, overshared) = (@tally.open, @tally.overshared)
  @toggle(bundle)
  closes = @tally.open < open
  harms = @tally.open > open or @tally.overshared > overshared

  // Trimming a sound sheet's thin faces can leave fewer open edges too, but it has no splits.
  mends = @tally.overshared < overshared or (closes and @is_beside_split(bundle))
  may_untwist = @faces_along(bundle).any(face => twisted.has(face))
  is_better = ((mends or may_untwist) and not harms) or (closes and @is_plain_crack(bundle))
  if not is_better { @toggle(bundle) }
}

fn Trial.is_beside_split(self, bundle: [Size]) -> Bool {
  @faces_along(bundle).any(face => @edges.around(face).any(edge => @chosen.has(edge)))
}

// Whether a bundle that's been taken pinched no face, and each of its new stretches met another
// edge's faces. That isn't so where thin faces are stitched to their own border.
fn Trial.is_plain_crack(self, bundle: [Size]) -> Bool {
  for face in @faces_along(bundle) {
    outline = @full_outline(face)
    if Set.of(outline).size < outline.size { return false }
  }

  bundle.all(edge => {
    earlier = Set.of(@chosen.stretches_of(edge, @edges))
    @full.stretches_of(edge, @edges).all(
      stretch => earlier.has(stretch) or @tally.face_count(stretch) > @edges.sides_of(edge).size
    )
  })
}

// Takes a bundle, or puts it back.
fn Trial.toggle(edit self, bundle: [Size]) {
  faces = @faces_along(bundle)
  for face in faces { @tally.remove(@parts(face)) }
  for edge in bundle {
    if not @taken.swap_remove(edge) { @taken.add(edge) }
  }

  for face in faces { @tally.add(@parts(face)) }
}

fn Trial.faces_along(self, bundle: [Size]) -> List<Size> {
  Set.of(bundle.flat_map(edge => @edges.sides_of(edge).map(side => side.face))).keys()
}

fn Trial.parts(self, id: Size) -> List<Face> {
  (face, around) = (@faces[id], @edges.around(id))
  var added = @chosen.around(face, around)
  for side, more in @full.around(face, around) {
    if @taken.has(around[side]) { added[side] = more }
  }

  subdivide(face, added, @vertices)
}

// Returns a face's corners and all the stops that it could have, in no particular order.
fn Trial.full_outline(self, face: Size) -> List<Size> {
  @full.outline(@faces[face], @edges.around(face))
}
