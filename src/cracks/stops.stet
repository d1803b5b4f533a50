// Chooses which landings become stops, the vertices at which an edge is split.
//
// Among thin faces, a vertex is near edges of its own surface with no crack between, and splitting
// those would only do harm. So whole seams are closed first, and then the other cracks from the
// narrowest up, by the vertices that are still on a border. A vertex leaves an edge alone once
// unbroken surface joins the two.

import graph { UnionFind }
import ../space/geometry { Point }
import ../topology/edges { Edges }
import ../topology/mesh { Face }
import ./landings { Landing, are_among, progress_along }
import ./seams

// Each round closes cracks up to twice as wide as the one before, and the last goes to the reach.
const rounds = 12

// The part of an edge between two neighboring stops or ends, as its vertices, lower first.
pub type Stretch = (Size, Size)

// Stops belong to an edge and not to a face, so a split can't open a crack between its faces.
pub type Stops {
  by_edge: Map<Size, List<Landing>> = Map(),
  // The stretches that have an odd number of faces, so that one of them lacks a neighbor.
  unpaired: Set<Stretch> = Set(),
}

// Landings of one vertex, on edges that are joined by the surface near it.
type Cluster {
  // The landings that aren't stops yet.
  pending: List<Landing> = [],
  has_crack: Bool = false,
  // Whether the vertex is already a corner of this cluster.
  is_attached: Bool = false,
}

// The landings have to be sorted by vertex and then by edge.
pub fn Stops.choose(
  landings: [Landing],
  faces: [Face],
  edges: Edges,
  vertex_count: Size,
  reach: F64,
) -> Stops {
  claim result.are_from(landings)

  var stops = Stops(seams.find(landings, faces, edges, vertex_count), edges)

  // Outside a seam, both halves have to be shorter than the whole, or two edges from one vertex
  // could each be sent through the other's far end.
  shortening = landings.filter(landing => landing.is_shortening)

  // Each item has one vertex's landings, until all of them are stops.
  var undecided = shortening.chunks_by(landing => landing.vertex)
  on_border = stops.border_vertices(vertex_count)
  for halvings in reverse 0..rounds {
    invariant stops.are_from(landings)
      and every of_vertex in undecided { are_among(of_vertex, landings) }

    width = reach.ldexp(-halvings)
    var chosen = List<Landing>()
    for of_vertex in undecided {
      invariant are_among(chosen, landings)

      if not on_border[of_vertex[0].vertex] { continue }
      near = of_vertex.filter(landing => landing.offset <= width)
      for cluster in stops.clusters(near, faces, edges) {
        if cluster.has_crack { chosen += cluster.pending }
      }
    }

    stops.add(chosen, edges)
    undecided.retain(
      of_vertex => of_vertex.any(landing => stops.stretch_at(landing, edges) is not none)
    )
  }

  stops.add(stops.meetings(undecided, faces, edges, vertex_count), edges)
  stops
}

fn Stops.new(landings: [Landing], edges: Edges) -> Stops {
  claim result.are_from(landings)

  var stops = Stops {}, sorted = copy landings
  sorted.sort_by_int(landing => landing.edge)
  for of_edge in sorted.chunks_by(landing => landing.edge) {
    invariant stops.are_from(landings)

    stops.by_edge[of_edge[0].edge] = of_edge.sorted_by(stop => stop.order())
  }

  for edge in 0..edges.count() { stops.toggle_stretches(edge, edges) }
  stops
}

pub fn Stops.has(self, edge: Size) -> Bool { @by_edge.has(edge) }

// Returns an edge's stops, in order from its lower vertex.
pub fn Stops.along(self, edge: Size) -> List<Size> {
  placed = @by_edge.get(edge) else return []
  placed.map(stop => stop.vertex)
}

// Returns the stops on the side that leaves each of a face's corners, given those sides' edges.
pub fn Stops.around(self, face: Face, around: [Size; 3]) -> [List<Size>; 3] {
  [a, b, c] = face
  [@between(a, b, around[0]), @between(b, c, around[1]), @between(c, a, around[2])]
}

// Returns a face's corners and its stops, in no particular order.
pub fn Stops.outline(self, face: Face, around: [Size; 3]) -> List<Size> {
  around.flat_map(edge => @along(edge)) + face
}

fn Stops.between(self, from: Size, to: Size, edge: Size) -> List<Size> {
  var found = @along(edge)
  if from > to { found.reverse() }
  found
}

// Returns the other landings that call for a split: a vertex that touches an edge, as in a face
// with no area, or a border that meets another surface. Closed surfaces that only come near
// each other, like the two sides of a blade, are left apart.
fn Stops.meetings(
  self,
  undecided: [[Landing]],
  faces: [Face],
  edges: Edges,
  vertex_count: Size,
) -> List<Landing> {
  claim every all: List<Landing> {
    if every of_vertex in undecided { are_among(of_vertex, all) } { are_among(result, all) }
  }

  on_border = @border_vertices(vertex_count)
  var touching = List<Landing>(), near = List<Landing>()
  for of_vertex in undecided {
    invariant every all: List<Landing> {
      if every each in undecided { are_among(each, all) } {
        are_among(touching, all) and are_among(near, all)
      }
    }

    for cluster in @clusters(of_vertex, faces, edges) {
      is_met = (on_border[of_vertex[0].vertex] or cluster.has_crack) and not cluster.is_attached

      // A closed crack's lips share a stretch, and splitting just one would open it again.
      exact = cluster.pending.filter(landing => landing.is_touching)
      touched = Set.of(exact.map(landing => @stretch_at(landing, edges)))
      touching += cluster.pending.filter(landing => touched.has(@stretch_at(landing, edges)))
      if is_met {
        near += cluster.pending.filter(landing => not touched.has(@stretch_at(landing, edges)))
      }
    }
  }

  touching + @between_surfaces(near, faces, edges)
}

// Returns the landings whose vertex isn't on the same surface as their edge.
fn Stops.between_surfaces(self, landings: [Landing], faces: [Face], edges: Edges) -> List<Landing> {
  claim are_among(result, landings)

  if landings.is_empty() { return [] }
  surfaces = @surface_labels(faces.size, edges)
  var at_vertex = Map.of(landings, landing => (landing.vertex, Set<Size>()))
  for id, face in faces {
    for vertex in face {
      if edit at_vertex.get(vertex) is some(labels) { labels.add(surfaces[id]) }
    }
  }

  landings.filter(landing => {
    edges.sides_of(landing.edge).all(side => not at_vertex[landing.vertex].has(surfaces[side.face]))
  })
}

// Gives two faces the same label if they're neighbors, across a sound edge or a closed crack.
fn Stops.surface_labels(self, face_count: Size, edges: Edges) -> List<Size> {
  var sets = UnionFind(), by_stretch = Map<Stretch, Size>()
  for edge in 0..edges.count() {
    match edges.sides_of(edge) {
      [one, other] => _ = sets.union(one.face, other.face)
      [only] => for stretch in @stretches_of(edge, edges) {
        _ = sets.union(by_stretch.get_or_insert(stretch, only.face), only.face)
      }
      else => {}
    }
  }

  sets.labels(face_count)
}

// A quick test that no border is left, given the numbers of faces before and after splitting. Each
// face has a neighbor along every stretch, and none of the parts has been dropped.
pub fn Stops.close_everything(self, before: Size, after: Size, edges: Edges) -> Bool {
  added = @by_edge.map((edge, placed) => placed.size * edges.sides_of(edge).size).sum()
  @unpaired.is_empty() and after == before + added
}

// Returns whether each vertex is on a border.
fn Stops.border_vertices(self, vertex_count: Size) -> List<Bool> {
  var on_border = List.filled(vertex_count, false)
  for (low, high) in @unpaired {
    on_border[low] = true
    on_border[high] = true
  }

  on_border
}

// Returns the landings that aren't stops, and that no surface near their vertex joins to it. Those
// passed in have to be sorted by vertex.
pub fn Stops.unattached(self, landings: [Landing], faces: [Face], edges: Edges) -> List<Landing> {
  claim are_among(result, landings)

  var found = List<Landing>()
  for of_vertex in landings.chunks_by(landing => landing.vertex) {
    invariant are_among(found, landings)

    if of_vertex.all(landing => @stretch_at(landing, edges) is none) { continue }
    for cluster in @clusters(of_vertex, faces, edges) {
      if not cluster.is_attached { found += cluster.pending }
    }
  }

  found
}

// Divides one vertex's landings into clusters.
fn Stops.clusters(self, landings: [Landing], faces: [Face], edges: Edges) -> List<Cluster> {
  claim every cluster in result { are_among(cluster.pending, landings) }

  stretches = landings.map(landing => @stretch_at(landing, edges))
  var found = Map<Size, Cluster>()
  for at, label in cluster_labels(landings, stretches, edges) {
    invariant every _, earlier in found { are_among(earlier.pending, landings) }

    landing = landings[at]
    edit cluster = found.get_or_insert(label, Cluster {})
    is_corner = edges.sides_of(landing.edge).any(side => faces[side.face].has(landing.vertex))
    if is_corner or stretches[at] is none { cluster.is_attached = true }

    stretch = stretches[at] else continue
    if @unpaired.has(stretch) { cluster.has_crack = true }
    cluster.pending.push(landing)
  }

  found.values()
}

// Returns those of a vertex's stops that are in a cluster with one of them. They have to be taken
// back together, or a closed crack's lips would part.
pub fn Stops.cluster_of(self, stop: Landing, others: [Landing], edges: Edges) -> List<Landing> {
  labels = cluster_labels(others, others.map(other => some(@stretch_without(other, edges))), edges)
  by_edge = Map.of_pairs(List.filled_by(others.size, at => (others[at].edge, labels[at])))
  others.filter(other => by_edge[other.edge] == by_edge[stop.edge])
}

// Gives two landings the same label if their edges share a face or a stretch.
fn cluster_labels(landings: [Landing], stretches: [Stretch?], edges: Edges) -> List<Size> {
  var sets = UnionFind(), by_face = Map<Size, Size>(), by_stretch = Map<Stretch, Size>()
  for at, landing in landings {
    for side in edges.sides_of(landing.edge) {
      _ = sets.union(by_face.get_or_insert(side.face, at), at)
    }

    if stretches[at] is some(stretch) { _ = sets.union(by_stretch.get_or_insert(stretch, at), at) }
  }

  sets.labels(landings.size)
}

// Returns the stretch that a landing would split, or none if it's already a stop.
pub fn Stops.stretch_at(self, landing: Landing, edges: Edges) -> Stretch? {
  (low, high) = edges.ends(landing.edge)
  placed = @by_edge.get(landing.edge) else return (low, high)
  at = placed.partition_point(stop => stop.order() < landing.order())
  before = placed.get(at - 1)?.vertex else low
  after = placed.get(at)?.vertex else high
  if after == landing.vertex { none } else { stretch_between(before, after) }
}

// Returns the stretch that's so far along an edge, by the measure that its landings use.
pub fn Stops.stretch_beside(self, edge: Size, progress: F64, edges: Edges) -> Stretch {
  (low, high) = edges.ends(edge)
  placed = @by_edge.get(edge) else return (low, high)
  at = placed.partition_point(stop => stop.progress < progress)
  stretch_between(placed.get(at - 1)?.vertex else low, placed.get(at)?.vertex else high)
}

// Returns the stretch that taking back a stop would leave.
fn Stops.stretch_without(self, stop: Landing, edges: Edges) -> Stretch {
  (low, high) = edges.ends(stop.edge)
  placed = @by_edge[stop.edge]
  at = placed.partition_point(other => other.order() < stop.order())
  stretch_between(placed.get(at - 1)?.vertex else low, placed.get(at + 1)?.vertex else high)
}

pub fn Stops.add(edit self, take landings: List<Landing>, edges: Edges) {
  claim every all: List<Landing> {
    if (old self).are_from(all) and are_among(old landings, all) { @are_from(all) }
  }

  landings.sort_by_int(landing => landing.edge)
  for of_edge in landings.chunks_by(landing => landing.edge) {
    edge = of_edge[0].edge
    @toggle_stretches(edge, edges)
    edit placed = @by_edge.get_or_insert(edge, [])
    placed.extend(of_edge)
    placed.sort_by(stop => stop.order())
    @toggle_stretches(edge, edges)
  }
}

pub fn Stops.remove(edit self, unwanted: [Landing], edges: Edges) {
  claim every all: List<Landing> {
    if (old self).are_from(all) { @are_from(all) }
  }

  for edge, of_edge in unwanted.group_by(stop => stop.edge) {
    vertices = Set.of(of_edge.map(stop => stop.vertex))
    @toggle_stretches(edge, edges)
    @by_edge[edge].retain(stop => not vertices.has(stop.vertex))
    if @by_edge[edge].is_empty() { _ = @by_edge.swap_remove(edge) }
    @toggle_stretches(edge, edges)
  }
}

// Counts an edge's faces along each of its stretches. A second call undoes the first.
fn Stops.toggle_stretches(edit self, edge: Size, edges: Edges) {
  if not edges.lacks_neighbor(edge) { return }
  for stretch in @stretches_of(edge, edges) {
    if not @unpaired.swap_remove(stretch) { @unpaired.add(stretch) }
  }
}

pub fn Stops.stretches_of(self, edge: Size, edges: Edges) -> List<Stretch> {
  (low, high) = edges.ends(edge)
  var from = low
  (@along(edge) + [high]).map(to => stretch_between(replace(edit from, to), to))
}

pub fn stretch_between(a: Size, b: Size) -> Stretch { (min(a, b), max(a, b)) }

// Whether each edge's stops are some of its landings, in order.
pub spec fn Stops.are_from(self, landings: [Landing]) -> Bool {
  every edge, placed in @by_edge { are_among(placed, landings) and are_in_order(placed, edge) }
}

spec fn are_in_order(placed: [Landing], edge: Size) -> Bool {
  every j, stop in placed {
    stop.edge == edge and every i in 0..j { not (stop.progress < placed[i].progress) }
  }
}

pub spec fn Stops.lie_along(self, edges: Edges, vertices: [Point], reach: F64) -> Bool {
  every edge in 0..edges.count() {
    if @by_edge.get(edge) is some(placed) {
      are_along(placed.map(stop => stop.vertex), edges.ends(edge), vertices, reach)
    }
  }
}

// Whether each of these vertices lands on an edge, and none before the one ahead of it in the list.
pub spec fn are_along(stops: [Size], ends: (Size, Size), vertices: [Point], reach: F64) -> Bool {
  every j, stop in stops {
    progress_along(stop, ends, vertices, reach) is some(later) and every i in 0..j {
      progress_along(stops[i], ends, vertices, reach) is some(earlier) and earlier <= later
    }
  }
}
