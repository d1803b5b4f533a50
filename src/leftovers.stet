// Tries the landings that weren't chosen as stops, and finds those that would mend something.
//
// Stops are chosen by which edges lack a neighbor. That misses a crack whose lip is paired with a
// fin, or that has slivers in it. Here the faces are really split, and the defects are counted.

import graph { UnionFind }
import ./edges { Edges }
import ./geometry { Point }
import ./landings { Landing, are_among }
import ./mesh { Face }
import ./stops { Stops, Stretch }
import ./subdivide { subdivide }
import ./tally { Tally }

type Trial {
  faces: [Face],
  vertices: [Point],
  edges: read Edges,
  // An edge that's in `taken` has the stops in `full`, and any other has those in `chosen`.
  chosen: read Stops,
  full: read Stops,
  taken: Set<Size> = Set(),
  tally: Tally = Tally(),
}

pub fn worth_splitting(
  landings: [Landing],
  chosen: Stops,
  faces: [Face],
  edges: Edges,
  vertices: [Point],
) -> List<Landing> {
  claim are_among(result, landings)

  left = landings.filter(
    landing => landing.is_shortening and chosen.stretch_at(landing, edges) is not none
  )
  if left.is_empty() { return [] }

  var full = copy chosen
  full.add(left, edges)
  candidates = Set.of(left.map(landing => landing.edge)).keys()
  var trial = Trial { faces, vertices, edges, chosen, full }
  trial.count_near(candidates)
  for bundle in bundles(candidates, full, edges) { trial.attempt(bundle) }
  left.filter(landing => trial.taken.has(landing.edge))
}

// Groups the edges that would share a stretch, since splitting only some would part them.
fn bundles(candidates: [Size], full: Stops, edges: Edges) -> List<List<Size>> {
  var sets = UnionFind(), by_stretch = Map<Stretch, Size>()
  for edge in candidates {
    for stretch in full.stretches_of(edge, edges) {
      _ = sets.union(by_stretch.get_or_insert(stretch, edge), edge)
    }
  }

  labels = sets.labels(edges.count())
  candidates.group_by(edge => labels[edge]).values()
}

// Counts each face that could meet a part of the candidates' faces. The rest can't affect a choice.
fn Trial.count_near(edit self, candidates: [Size]) {
  var is_near = List.filled(@vertices.size, false)
  for face in @faces_along(candidates) {
    for vertex in @full_outline(face) { is_near[vertex] = true }
  }

  for face in 0..@faces.size {
    if @full_outline(face).count(vertex => is_near[vertex]) >= 2 { @tally.add(@parts(face)) }
  }
}

// Takes a bundle if it closes a crack, or untangles overshared edges. A sound sheet has neither,
// though trimming its thin faces could leave it with fewer open edges.
fn Trial.attempt(edit self, bundle: [Size]) {
  (open, overshared) = (@tally.open, @tally.overshared)
  @toggle(bundle)
  closes = @tally.open < open and @is_plain_crack(bundle)
  untangles = @tally.overshared < overshared and @tally.open <= open
  if not (closes or untangles) { @toggle(bundle) }
}

// Whether a bundle that's been taken pinched no face, and each of its new stretches met another
// edge's faces. That isn't so where thin faces are stitched to their own border.
fn Trial.is_plain_crack(self, bundle: [Size]) -> Bool {
  for face in @faces_along(bundle) {
    outline = @full_outline(face)
    if Set.of(outline).size < outline.size { return false }
  }

  bundle.all(edge => {
    earlier = Set.of(@chosen.stretches_of(edge, @edges))
    @full.stretches_of(edge, @edges).all(
      stretch => earlier.has(stretch) or @tally.face_count(stretch) > @edges.sides_of(edge).size
    )
  })
}

// Takes a bundle, or puts it back.
fn Trial.toggle(edit self, bundle: [Size]) {
  faces = @faces_along(bundle)
  for face in faces { @tally.remove(@parts(face)) }
  for edge in bundle {
    if not @taken.swap_remove(edge) { @taken.add(edge) }
  }

  for face in faces { @tally.add(@parts(face)) }
}

fn Trial.faces_along(self, bundle: [Size]) -> List<Size> {
  Set.of(bundle.flat_map(edge => @edges.sides_of(edge).map(side => side.face))).keys()
}

fn Trial.parts(self, id: Size) -> List<Face> {
  (face, around) = (@faces[id], @edges.around(id))
  var added = @chosen.around(face, around)
  for side, more in @full.around(face, around) {
    if @taken.has(around[side]) { added[side] = more }
  }

  subdivide(face, added, @vertices)
}

// Returns a face's corners and all the stops that it could have, in no particular order.
fn Trial.full_outline(self, face: Size) -> List<Size> {
  @edges.around(face).flat_map(edge => @full.along(edge)) + @faces[face]
}
