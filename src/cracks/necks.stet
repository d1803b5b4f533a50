// Finds the cracks that hide each other. Where two solids touch along an edge and both are cracked,
// each lip can pair with one of the other solid's, so that no edge lacks a neighbor.
//
// That leaves a neck: two runs of edges that part at one vertex, go side by side with no face
// between them, and meet again. A sound neck that's so thin looks the same, and is closed too.

import graph { UnionFind }
import ../space/geometry { Point }
import ../space/segment { Segment }
import ../topology/edges { Edges }
import ../topology/mesh { Ends, Face, sorted_ends }
import ./clusters
import ./landings { Landing, are_among }
import ./stops { Stops, Stretch }

// This is short of a right angle, so that rounding can't make a box's edge sharp.
const bluntest_rim = F64(85).to_radians()

// A vertex, and a stretch that it would split.
type Spot = (Size, Stretch)

// A lip that leaves a spot's vertex, and runs beside its stretch toward one of the ends.
type Step {
  from: Spot,
  lip: Stretch,
  is_rising: Bool,
  // Where the first of the two to end lands on the other, or none if they end together.
  next: Spot?,
}

// The mesh's edges, as the stops divide them into stretches.
type Network {
  faces: [Face],
  vertices: [Point],
  edges: read Edges,
  stops: read Stops,
  // This leaves out the edges that have no stops.
  by_stretch: Map<Stretch, List<Size>>,
}

// Returns the landings that close necks. Those passed in have to be sorted by vertex.
pub fn find(
  landings: [Landing],
  stops: Stops,
  faces: [Face],
  edges: Edges,
  vertices: [Point],
) -> List<Landing> {
  claim are_among(result, landings)

  loose = clusters.unattached(landings, stops, faces, edges)
  if loose.is_empty() { return [] }

  network = Network(faces, vertices, edges, stops)
  var steps = network.steps_by_spot(loose)
  drop_dead_ends(edit steps)

  // Looking at the faces costs more, so it waits until most of the steps are gone.
  for _, edit onward in steps { onward.retain(step => network.wing_count(step) is not none) }
  drop_dead_ends(edit steps)

  // Two wings make an ordinary crack, which has been decided already.
  steps.retain(
    (_, onward) => onward.any(step => network.wing_count(step) is some(count) and count > 2)
  )
  if steps.is_empty() { return [] }

  // Solids that share no edge have no crack between them, however near they come.
  labels = network.labels()
  steps.retain(((_, stretch), onward) => {
    label = labels[network.edges_on(stretch)[0]]
    onward.any(step => labels[network.edges_on(step.lip)[0]] == label)
  })

  loose.filter(landing => steps.has(network.spot_of(landing)))
}

// Leaves the spots that can be followed both ways, until the lips meet or come round in a ring.
fn drop_dead_ends(edit steps: Map<Spot, List<Step>>) {
  var doubtful = steps.keys()
  while doubtful.pop() is some(spot) {
    onward = steps.get(spot) else continue
    live = onward.filter(step => step.next is not some(next) or steps.has(next))
    if live.any(step => step.is_rising) and live.any(step => not step.is_rising) {
      steps[spot] = live
    } else {
      doubtful += live.filter_map(step => step.next)
      _ = steps.swap_remove(spot)
    }
  }
}

fn Network.new(faces: [Face], vertices: [Point], edges: Edges, stops: Stops) -> Network {
  var by_stretch = Map<Stretch, List<Size>>()
  for edge in 0..edges.count() {
    if not stops.has(edge) { continue }
    for stretch in stops.stretches_of(edge, edges) {
      by_stretch.get_or_insert(stretch, []).push(edge)
    }
  }

  Network { faces, vertices, edges, stops, by_stretch }
}

fn Network.edges_on(self, stretch: Stretch) -> List<Size> {
  var found = copy (@by_stretch.get(stretch) else [])
  if @edges.between(stretch.0, stretch.1) is some(whole) and not @stops.has(whole) {
    found.push(whole)
  }

  found
}

// Gives two edges the same label if a chain of faces joins them, even across overshared edges.
fn Network.labels(self) -> List<Size> {
  var sets = UnionFind()
  for face in 0..@faces.size {
    for edge in @edges.around(face) { _ = sets.union(edge, @edges.around(face)[0]) }
  }

  for stretch, split in @by_stretch {
    for edge in @edges_on(stretch) { _ = sets.union(edge, split[0]) }
  }

  sets.labels(@edges.count())
}

fn Network.spot_of(self, landing: Landing) -> Spot {
  (landing.vertex, @stops.stretch_at(landing, @edges) else panic("it isn't a stop yet"))
}

fn Network.steps_by_spot(self, landings: [Landing]) -> Map<Spot, List<Step>> {
  // Splitting only some of a stretch's edges would part them.
  var groups = landings.group_by(landing => @spot_of(landing))
  groups.retain(((_, stretch), group) => group.size == @edges_on(stretch).size)
  spots = Set.of(groups.keys())

  var neighbors = Map.of(landings, landing => (landing.vertex, Set<Size>()))
  for edge in 0..@edges.count() {
    for (low, high) in @stops.stretches_of(edge, @edges) {
      if edit neighbors.get(low) is some(others) { others.add(high) }
      if edit neighbors.get(high) is some(others) { others.add(low) }
    }
  }

  // A vertex of a fan can have thousands of neighbors and of spots, so not every pair is tried.
  var on_stretch = Map<Stretch, Set<Size>>(), passing = Map<(Size, Size), List<Size>>()
  for (vertex, (low, high)) in spots {
    on_stretch.get_or_insert((low, high), Set()).add(vertex)
    passing.get_or_insert((low, vertex), []).push(high)
    passing.get_or_insert((high, vertex), []).push(low)
  }

  Map.of(groups.keys(), spot => {
    (vertex, (low, high)) = spot
    ahead = neighbors[vertex].intersection(on_stretch[(low, high)]).keys()
    beyond = [low, high].flat_map(end => passing.get((vertex, end)) else [])
    others = (ahead + beyond + [low, high]).filter(other => neighbors[vertex].has(other))
    (spot, others.filter_map(neighbor => @step(spot, neighbor, spots)))
  })
}

// Returns the step from a spot toward a neighbor of its vertex, if the two run side by side.
fn Network.step(self, from: Spot, neighbor: Size, spots: Set<Spot>) -> Step? {
  (vertex, stretch) = from
  (line, lip) = (@segment(stretch), sorted_ends(vertex, neighbor))
  is_rising = line.progress(@vertices[neighbor]) > line.progress(@vertices[vertex])
  goal = if is_rising { stretch.1 } else { stretch.0 }
  if neighbor == goal { return Step { from, lip, is_rising, next: none } }
  next = try [(neighbor, stretch), (goal, lip)].first_where(spot => spots.has(spot))
  Step { from, lip, is_rising, next }
}

// Returns how many faces lead away from a step's two sides, or none if it's no part of a neck.
fn Network.wing_count(self, step: Step) -> Size? {
  (vertex, stretch) = step.from
  to = step.next else (if step.is_rising { stretch.1 } else { stretch.0 }, stretch)
  line = @segment(stretch)
  middle = @vertices[vertex] * 0.5 + @vertices[to.0] * 0.5

  // Faces are judged by the gap, and not by the reach, so that a thin one can still be a wing.
  width = 2.0 * max(@gap(step.from), @gap(to)) + line.rounding_error(middle)
  (ours, theirs) = (@wings(step.lip, middle, width), @wings(stretch, middle, width))

  // If the two have a wing in common, then thin faces fill the gap between them.
  if ours.is_empty() or theirs.is_empty() or ours.any(face => theirs.has(face)) { return none }
  if @is_rim(ours, theirs, line, width) { none } else { ours.size + theirs.size }
}

// Returns the faces that lead away from a stretch, at a point beside it. A face that's no wider
// than `width` there is passed over, for those beyond it.
fn Network.wings(self, start: Stretch, point: Point, width: F64) -> List<Size> {
  var found = List<Size>(), reached = Set.of([start]), pending: List<Stretch> = [start]
  while pending.pop() is some(stretch) {
    for edge in @edges_on(stretch) {
      for side in @edges.sides_of(edge) {
        beyond = @edges.around(side.face)
          .filter(other => other != edge)
          .filter_map(other => @stretch_near(other, point, width))
        if beyond.is_empty() { found.push(side.face) }
        pending += beyond.filter(next => not reached.has(next))
        reached.extend(beyond)
      }
    }
  }

  found
}

fn Network.stretch_near(self, edge: Size, point: Point, width: F64) -> Stretch? {
  stretch = @stops.stretch_beside(edge, @segment(@edges.ends(edge)).progress(point), @edges)
  if @segment(stretch).passes_by(point, width) { stretch } else { none }
}

// Whether two lips are the sides of a sharp rim. Two of their wings stay within `width` of each
// other, and the rest make a wedge too. Where solids have a wall in common, only the first is so.
fn Network.is_rim(self, ours: [Size], theirs: [Size], line: Segment, width: F64) -> Bool {
  ones = ours.map(face => @far_corner(face, line))
  others = theirs.map(face => @far_corner(face, line))
  ones.any(one => others.any(other => line.spread(one, other) <= width))
    and ones.all(one => others.any(other => line.angle(one, other) < bluntest_rim))
}

fn Network.far_corner(self, face: Size, line: Segment) -> Point {
  corners = @faces[face].map(vertex => @vertices[vertex])
  corners.max_by(corner => line.offset(corner)) else panic("there are three corners")
}

fn Network.gap(self, spot: Spot) -> F64 { @segment(spot.1).offset(@vertices[spot.0]) }

fn Network.segment(self, ends: Ends) -> Segment { Segment(@vertices[ends.0], @vertices[ends.1]) }
