// Stores the stops, which are the vertices at which each edge is split.

import ../space/geometry { Point }
import ../topology/edges { Edges }
import ../topology/mesh { Ends, Face, sorted_ends }
import ./landings { Landing, are_among, progress_along }

// The part of an edge between two neighboring stops or ends.
pub type Stretch = Ends

// Stops belong to an edge and not to a face, so a split can't open a crack between its faces.
pub type Stops {
  by_edge: Map<Size, List<Landing>> = Map(),
  // The stretches that have an odd number of faces, so that one of them lacks a neighbor.
  unpaired: Set<Stretch> = Set(),
}

pub fn Stops.new(landings: [Landing], edges: Edges) -> Stops {
  claim result.are_from(landings)

  var stops = Stops {}, sorted = copy landings
  sorted.sort_by_int(landing => landing.edge)
  for of_edge in sorted.chunks_by(landing => landing.edge) {
    invariant stops.are_from(landings)

    stops.by_edge[of_edge[0].edge] = of_edge.sorted_by(stop => stop.order())
  }

  for edge in 0..edges.count() { stops.toggle_stretches(edge, edges) }
  stops
}

pub fn Stops.has(self, edge: Size) -> Bool { @by_edge.has(edge) }

// Returns an edge's stops, in order from its lower vertex.
pub fn Stops.along(self, edge: Size) -> List<Size> {
  placed = @by_edge.get(edge) else return []
  placed.map(stop => stop.vertex)
}

// Returns the stops on the side that leaves each of a face's corners, given those sides' edges.
pub fn Stops.around(self, face: Face, around: [Size; 3]) -> [List<Size>; 3] {
  [a, b, c] = face
  [@between(a, b, around[0]), @between(b, c, around[1]), @between(c, a, around[2])]
}

// Returns a face's corners and its stops, in no particular order.
pub fn Stops.outline(self, face: Face, around: [Size; 3]) -> List<Size> {
  around.flat_map(edge => @along(edge)) + face
}

fn Stops.between(self, from: Size, to: Size, edge: Size) -> List<Size> {
  var found = @along(edge)
  if from > to { found.reverse() }
  found
}

// A quick test that no border is left, given the numbers of faces before and after splitting. Each
// face has a neighbor along every stretch, and none of the parts has been dropped.
pub fn Stops.close_everything(self, before: Size, after: Size, edges: Edges) -> Bool {
  added = @by_edge.map((edge, placed) => placed.size * edges.sides_of(edge).size).sum()
  @unpaired.is_empty() and after == before + added
}

pub fn Stops.is_unpaired(self, stretch: Stretch) -> Bool { @unpaired.has(stretch) }

// Returns whether each vertex is on a border.
pub fn Stops.border_vertices(self, vertex_count: Size) -> List<Bool> {
  var on_border = List.filled(vertex_count, false)
  for (low, high) in @unpaired {
    on_border[low] = true
    on_border[high] = true
  }

  on_border
}

// Returns the stretch that a landing would split, or none if it's already a stop.
pub fn Stops.stretch_at(self, landing: Landing, edges: Edges) -> Stretch? {
  stretch = @stretch_after(landing.edge, edges, stop => stop.order() < landing.order())
  if stretch.0 == landing.vertex or stretch.1 == landing.vertex { none } else { stretch }
}

// Returns the stretch that's so far along an edge, by the measure that its landings use.
pub fn Stops.stretch_beside(self, edge: Size, progress: F64, edges: Edges) -> Stretch {
  @stretch_after(edge, edges, stop => stop.progress < progress)
}

// Returns the stretch that taking back a stop would leave.
pub fn Stops.stretch_without(self, stop: Landing, edges: Edges) -> Stretch {
  @stretch_after(stop.edge, edges, other => other.order() < stop.order(), skipped: 1)
}

// Returns the stretch that follows the stops that are passed, as if the next `skipped` were gone.
fn Stops.stretch_after(
  self,
  edge: Size,
  edges: Edges,
  is_passed: fn(Landing) -> Bool,
  skipped: Size = 0,
) -> Stretch {
  (low, high) = edges.ends(edge)
  placed = @by_edge.get(edge) else return (low, high)
  at = placed.partition_point(is_passed)
  sorted_ends(placed.get(at - 1)?.vertex else low, placed.get(at + skipped)?.vertex else high)
}

pub fn Stops.add(edit self, take landings: List<Landing>, edges: Edges) {
  claim every all: List<Landing> {
    if (old self).are_from(all) and are_among(old landings, all) { @are_from(all) }
  }

  landings.sort_by_int(landing => landing.edge)
  for of_edge in landings.chunks_by(landing => landing.edge) {
    edge = of_edge[0].edge
    @toggle_stretches(edge, edges)
    edit placed = @by_edge.get_or_insert(edge, [])
    placed.extend(of_edge)
    placed.sort_by(stop => stop.order())
    @toggle_stretches(edge, edges)
  }
}

pub fn Stops.remove(edit self, unwanted: [Landing], edges: Edges) {
  claim every all: List<Landing> {
    if (old self).are_from(all) { @are_from(all) }
  }

  for edge, of_edge in unwanted.group_by(stop => stop.edge) {
    vertices = Set.of(of_edge.map(stop => stop.vertex))
    @toggle_stretches(edge, edges)
    @by_edge[edge].retain(stop => not vertices.has(stop.vertex))
    if @by_edge[edge].is_empty() { _ = @by_edge.swap_remove(edge) }
    @toggle_stretches(edge, edges)
  }
}

// Counts an edge's faces along each of its stretches. A second call undoes the first.
fn Stops.toggle_stretches(edit self, edge: Size, edges: Edges) {
  if not edges.lacks_neighbor(edge) { return }
  for stretch in @stretches_of(edge, edges) {
    if not @unpaired.swap_remove(stretch) { @unpaired.add(stretch) }
  }
}

pub fn Stops.stretches_of(self, edge: Size, edges: Edges) -> List<Stretch> {
  (low, high) = edges.ends(edge)
  var from = low
  (@along(edge) + [high]).map(to => sorted_ends(replace(edit from, to), to))
}

// Whether each edge's stops are some of its landings, in order.
pub spec fn Stops.are_from(self, landings: [Landing]) -> Bool {
  every edge, placed in @by_edge { are_among(placed, landings) and are_in_order(placed, edge) }
}

spec fn are_in_order(placed: [Landing], edge: Size) -> Bool {
  every j, stop in placed {
    stop.edge == edge and every i in 0..j { not (stop.progress < placed[i].progress) }
  }
}

pub spec fn Stops.lie_along(self, edges: Edges, vertices: [Point], reach: F64) -> Bool {
  every edge in 0..edges.count() {
    if @by_edge.get(edge) is some(placed) {
      are_along(placed.map(stop => stop.vertex), edges.ends(edge), vertices, reach)
    }
  }
}

// Whether each of these vertices lands on an edge, and none before the one ahead of it in the list.
pub spec fn are_along(stops: [Size], ends: Ends, vertices: [Point], reach: F64) -> Bool {
  every j, stop in stops {
    progress_along(stop, ends, vertices, reach) is some(later) and every i in 0..j {
      progress_along(stops[i], ends, vertices, reach) is some(earlier) and earlier <= later
    }
  }
}
