// Finds the seams, which are the cracks that can be followed from end to end. A seam's two lips are
// runs of open edges that part at one vertex and meet again at another.
//
// Among thin faces, a corner is near the edges of several cracks, and the nearest needn't be its
// own. Following the lips tells which one is.

import ../topology/edges { Edges }
import ../topology/mesh { Face }
import ./landings { Landing, are_among }

// A crack that has been followed as far as its latest stop.
type Trail {
  // Positions in the list of landings.
  stops: List<Size>,
  // The edges that have been passed, on both lips. The last one ends at the latest stop.
  passed: List<Size>,
  // The end of the latest stop's edge that's still to be reached.
  goal: Size,
}

fn Trail.latest(self) -> Size { @stops[@stops.size - 1] }

type SeamSearch {
  // The landings that a seam could have. Vertex v has landings[starts[v]..starts[v + 1]].
  landings: [Landing],
  starts: List<Size>,
  // Whether a trail has left each landing toward each end, so that none goes round a ring forever.
  is_left: List<[Bool; 2]>,
  // The edges at each vertex that lack a neighbor, and how many of those aren't in a seam yet.
  open_at: List<List<Size>>,
  open_counts: List<Size>,
  is_in_seam: List<Bool>,
  ready: List<Trail> = [],
  // A fork is a vertex with more than two open edges. A trail waits there for the other cracks to
  // be closed, so that it has only one way to go.
  waiting: Map<Size, List<Trail>> = Map(),
  found: List<Size> = [],
}

// Returns the landings that close seams. Those passed in have to be sorted by vertex, then edge.
pub fn find(landings: [Landing], faces: [Face], edges: Edges, vertex_count: Size) -> List<Landing> {
  claim are_among(result, landings)

  usable = landings.filter(
    landing => edges.lacks_neighbor(landing.edge) and not would_fold(landing, faces, edges)
  )
  var search = SeamSearch(usable, edges, vertex_count)
  search.run(edges)
  search.found.map(stop => usable[stop])
}

fn SeamSearch.new(landings: [Landing], edges: Edges, vertex_count: Size) -> SeamSearch {
  var open_at = List<List<Size>>.filled(vertex_count, []), starts = List<Size>()
  for edge in 0..edges.count() {
    if not edges.lacks_neighbor(edge) { continue }
    (low, high) = edges.ends(edge)
    open_at[low].push(edge)
    open_at[high].push(edge)
  }

  for at, landing in landings { starts.grow_to(landing.vertex + 1, at) }
  starts.grow_to(vertex_count + 1, landings.size)

  SeamSearch {
    landings,
    starts,
    is_left: List.filled(landings.size, [false; 2]),
    open_counts: open_at.map(lips => lips.size),
    open_at,
    is_in_seam: List.filled(edges.count(), false),
  }
}

fn SeamSearch.run(edit self, edges: Edges) {
  // A border can run beside a crack from end to end, so the narrower way is tried first.
  stops = List<Size>.filled_by(@landings.size, stop => stop)
  for stop in stops.sorted_by(at => @landings[at].offset) {
    @start(stop, edges)
    @follow_ready(edges)
  }

  // Cracks can all wait for each other, or for a hole that never closes. Then they have to choose.
  while not @waiting.is_empty() {
    for fork in @waiting.keys() {
      for trail in take (@waiting.swap_remove(fork) else []) { @advance(trail, edges) }
      @follow_ready(edges)
    }
  }
}

// A split joins the vertex to the corner that's opposite the edge. If it is that corner, or is
// already joined to it, then the vertex is on the face's own side of the crack.
fn would_fold(landing: Landing, faces: [Face], edges: Edges) -> Bool {
  edges.sides_of(landing.edge).any(side => {
    opposite = side.far_vertex(faces)
    opposite == landing.vertex or edges.joins(opposite, landing.vertex)
  })
}

// Starts a trail at each end of the landing's edge from which an open edge leads to its vertex.
fn SeamSearch.start(edit self, stop: Size, edges: Edges) {
  landing = @landings[stop]
  (low, high) = edges.ends(landing.edge)
  for lip in @open_at[landing.vertex] {
    from = edges.other_end(lip, landing.vertex)
    if from != low and from != high { continue }
    goal = edges.other_end(landing.edge, from)
    @ready.push(Trail { stops: [stop], passed: [lip], goal })
  }
}

fn SeamSearch.follow_ready(edit self, edges: Edges) {
  while take @ready.pop() is some(trail) {
    vertex = @landings[trail.latest()].vertex
    if @open_counts[vertex] > 2 {
      @waiting.get_or_insert(vertex, []).push(trail)
    } else {
      @advance(trail, edges)
    }
  }
}

// Closes the seam if its lips meet next. Otherwise the trail takes the narrowest way on, if any.
fn SeamSearch.advance(edit self, take trail: Trail, edges: Edges) {
  (latest, behind) = (@landings[trail.latest()], trail.passed[trail.passed.size - 1])
  is_rising = trail.goal == edges.ends(latest.edge).1
  if @is_in_seam[behind] or replace(edit @is_left[trail.latest()][Int(is_rising)], true) { return }

  onward = @open_at[latest.vertex].filter(lip => lip != behind and not @is_in_seam[lip])
  if onward.first_where(lip => edges.other_end(lip, latest.vertex) == trail.goal) is some(last) {
    @close(trail.stops, trail.passed + [latest.edge, last], edges)
    return
  }

  // The crack goes on along a lip whose far end lands on the same edge, or that the goal lands on.
  steps = onward.filter_map(lip => {
    if @landing_at(edges.other_end(lip, latest.vertex), latest.edge) is some(stop)
        and (latest.order() < @landings[stop].order()) == is_rising {
      return (lip, stop)
    }

    (lip, try @landing_at(trail.goal, lip))
  })

  (lip, next) = steps.min_by(((_, stop)) => @landings[stop].offset) else return
  if @landings[next].edge == lip {
    trail.passed.push(latest.edge)
    trail.goal = edges.other_end(lip, latest.vertex)
  } else {
    trail.passed.push(lip)
  }

  trail.stops.push(next)
  @ready.push(trail)
}

fn SeamSearch.landing_at(self, vertex: Size, edge: Size) -> Size? {
  of_vertex = @landings[@starts[vertex]..@starts[vertex + 1]]
  at = of_vertex.partition_point(landing => landing.edge < edge)
  if of_vertex.get(at)?.edge == edge { @starts[vertex] + at } else { none }
}

fn SeamSearch.close(edit self, stops: [Size], lips: [Size], edges: Edges) {
  if lips.any(lip => @is_in_seam[lip]) { return }
  @found.extend(stops)
  for lip in lips {
    if replace(edit @is_in_seam[lip], true) { continue }
    (low, high) = edges.ends(lip)
    for end in [low, high] {
      @open_counts[end] -= 1
      if @open_counts[end] <= 2 { @ready += @waiting.swap_remove(end) else [] }
    }
  }
}
