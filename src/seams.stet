// Finds the seams, which are the cracks that can be followed from end to end. A seam's two lips are
// runs of open edges that part at one vertex and meet again at another.
//
// Among thin faces, a corner is near the edges of several cracks, and the nearest needn't be its
// own. Following the lips tells which one is.

import ./edges { Edges }
import ./landings { Landing }
import ./mesh { Face }

// A crack that has been followed as far as its latest landing.
type Trail {
  landings: List<Landing>,
  // The edges that have been passed, on both lips. The last one ends at the latest landing.
  passed: List<Size>,
  // The end of the latest landing's edge that's still to be reached.
  goal: Size,
}

fn Trail.latest(self) -> Landing { @landings[@landings.size - 1] }

type Search {
  // The edges at each vertex that lack a neighbor, and how many of those aren't in a seam yet.
  open_at: List<List<Size>>,
  open_counts: List<Size>,
  is_in_seam: List<Bool>,
  // The landings that a seam could have, by vertex and edge.
  landings: Map<(Size, Size), Landing>,
  ready: List<Trail> = [],
  // A fork is a vertex with more than two open edges. A trail waits there for the other cracks to
  // be closed, so that it has only one way to go.
  waiting: Map<Size, List<Trail>> = Map(),
  // The vertex, edge and goal of each step taken, so that no trail goes round a ring forever.
  taken: Set<(Size, Size, Size)> = Set(),
  found: List<Landing> = [],
}

// Returns the landings that close seams.
pub fn find(landings: [Landing], faces: [Face], edges: Edges, vertex_count: Size) -> List<Landing> {
  var search = Search(landings, faces, edges, vertex_count)
  for landing in search.landings.values() {
    search.start(landing, edges)
    search.follow_ready(edges)
  }

  // Cracks can all wait for each other, or for a hole that never closes. Then they have to choose.
  while not search.waiting.is_empty() {
    for fork in search.waiting.keys() {
      for trail in search.waiting.swap_remove(fork) else [] { search.advance(trail, edges) }
      search.follow_ready(edges)
    }
  }

  search.found
}

fn Search.new(landings: [Landing], faces: [Face], edges: Edges, vertex_count: Size) -> Search {
  var open_at = List<List<Size>>.filled(vertex_count, []), usable = Map<(Size, Size), Landing>()
  for edge in 0..edges.count() {
    if not edges.lacks_neighbor(edge) { continue }
    (low, high) = edges.ends(edge)
    open_at[low].push(edge)
    open_at[high].push(edge)
  }

  for landing in landings {
    if edges.lacks_neighbor(landing.edge) and not would_fold(landing, faces, edges) {
      usable[(landing.vertex, landing.edge)] = landing
    }
  }

  open_counts: List<Size> = open_at.map(lips => lips.size)
  Search { open_at, open_counts, is_in_seam: List.filled(edges.count(), false), landings: usable }
}

// A split joins the vertex to the corner that's opposite the edge. If it is that corner, or is
// already joined to it, then the vertex is on the face's own side of the crack.
fn would_fold(landing: Landing, faces: [Face], edges: Edges) -> Bool {
  edges.sides_of(landing.edge).any(side => {
    opposite = faces[side.face][(side.corner + 2) % 3]
    opposite == landing.vertex or edges.between(opposite, landing.vertex) is not none
  })
}

// Starts a trail at each end of the landing's edge from which an open edge leads to its vertex.
fn Search.start(edit self, landing: Landing, edges: Edges) {
  (low, high) = edges.ends(landing.edge)
  for lip in @open_at[landing.vertex] {
    from = edges.other_end(lip, landing.vertex)
    if from != low and from != high { continue }
    goal = edges.other_end(landing.edge, from)
    @ready.push(Trail { landings: [landing], passed: [lip], goal })
  }
}

fn Search.follow_ready(edit self, edges: Edges) {
  while take @ready.pop() is some(trail) {
    vertex = trail.latest().vertex
    if @open_counts[vertex] > 2 {
      @waiting.get_or_insert(vertex, []).push(trail)
    } else {
      @advance(trail, edges)
    }
  }
}

// Closes the seam if its lips meet next. Otherwise the trail takes the narrowest way on, if any.
fn Search.advance(edit self, take trail: Trail, edges: Edges) {
  (latest, behind) = (trail.latest(), trail.passed[trail.passed.size - 1])
  if @is_in_seam[behind] or not @taken.add((latest.vertex, latest.edge, trail.goal)) { return }

  onward = @open_at[latest.vertex].filter(lip => lip != behind and not @is_in_seam[lip])
  if onward.first_where(lip => edges.other_end(lip, latest.vertex) == trail.goal) is some(last) {
    @close(trail.landings, trail.passed + [latest.edge, last], edges)
    return
  }

  steps = onward.filter_map(lip => (lip, try @next_landing(trail, lip, edges)))
  (lip, next) = steps.min_by(((_, landing)) => landing.offset) else return
  if next.edge == lip {
    trail.passed.push(latest.edge)
    trail.goal = edges.other_end(lip, latest.vertex)
  } else {
    trail.passed.push(lip)
  }

  trail.landings.push(next)
  @ready.push(trail)
}

// If the crack goes on along `lip`, either its far end lands on the trail's edge, or the goal lands
// on it.
fn Search.next_landing(self, trail: Trail, lip: Size, edges: Edges) -> Landing? {
  latest = trail.latest()
  is_rising = trail.goal == edges.ends(latest.edge).1
  if @landings.get((edges.other_end(lip, latest.vertex), latest.edge)) is some(next)
      and (latest.order() < next.order()) == is_rising {
    return next
  }

  @landings.get((trail.goal, lip))
}

fn Search.close(edit self, landings: [Landing], lips: [Size], edges: Edges) {
  if lips.any(lip => @is_in_seam[lip]) { return }
  @found.extend(landings)
  for lip in lips {
    if replace(edit @is_in_seam[lip], true) { continue }
    (low, high) = edges.ends(lip)
    for end in [low, high] {
      @open_counts[end] -= 1
      if @open_counts[end] <= 2 { @ready += @waiting.swap_remove(end) else [] }
    }
  }
}
