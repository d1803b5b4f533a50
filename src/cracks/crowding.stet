// Takes back the stops that put a third face of one surface on an edge.
//
// Closing the narrow part of a hole moves its border, and that can carry it over a thin face or
// through a thin wall, onto an edge that has two faces already.

import graph { UnionFind }
import ../space/geometry { Point }
import ../space/segment { Segment }
import ../topology/edges { Edges }
import ../topology/mesh { Face, sorted_ends }
import ./clusters
import ./landings { Landing }
import ./ledger { Ledger }
import ./stops { Stops, Stretch }
import ./subdivide { subdivide }

// A part that's on some edge, as the face that it came from and its corner that's off the edge.
type PartOnEdge { face: Size, far: Size }

// Both lists have a label for each face that welding left.
type Labels {
  // A sheet's faces are joined by edges that have two faces after splitting.
  sheet_of: List<Size>,
  // Sheets are of one surface if their borders touch, or if splitting has parted them.
  surface_of: List<Size>,
  // The surfaces that still have a border.
  open: Set<Size>,
}

type CrowdSearch {
  // These are sorted by vertex.
  landings: [Landing],
  faces: [Face],
  vertices: [Point],
  edges: read Edges,
  reach: F64,
  labels: Labels,
  // The faces that had each vertex in their outlines, before any stop was taken back.
  faces_at: List<List<Size>>,
}

// `split` is what the stops make of `unsplit`. Returns whether any were taken back.
pub fn relieve(
  edit stops: Stops,
  landings: [Landing],
  unsplit: Ledger,
  split: Ledger,
  edges: Edges,
  vertices: [Point],
  reach: F64,
) -> Bool {
  claim if (old stops).are_from(landings) { stops.are_from(landings) }

  if stops.close_everything(unsplit.faces.size, split.faces.size, edges) { return false }

  // Only an edge between two suspects can be crowded.
  split_edges = Edges(split.faces, vertices.size)
  var suspects = Set<Size>()
  for edge in 0..split_edges.count() {
    (low, high) = split_edges.ends(edge)
    if split_edges.sides_of(edge).size > 2 { suspects.extend([low, high]) }
  }

  if suspects.is_empty() { return false }
  labels = Labels(unsplit, edges, stops, split, split_edges)

  faces = unsplit.faces
  var faces_at = List<List<Size>>.filled(vertices.size, [])
  for id, face in faces {
    for vertex in stops.outline(face, edges.around(id)) { faces_at[vertex].push(id) }
  }

  // A face with fewer stops is divided differently, so its new parts are checked in turn.
  search = CrowdSearch { landings, faces, vertices, edges, reach, labels, faces_at }
  var is_changed = false
  loop {
    culprits = search.culprits(suspects, stops)
    if culprits.is_empty() { return is_changed }
    changed = Set.of(culprits.flat_map(stop => edges.sides_of(stop.edge).map(side => side.face)))
    suspects = Set.of(changed.keys().flat_map(id => stops.outline(faces[id], edges.around(id))))
    stops.remove(culprits, edges)
    is_changed = true
  }
}

fn Labels.new(
  unsplit: Ledger,
  edges: Edges,
  stops: Stops,
  split: Ledger,
  split_edges: Edges,
) -> Labels {
  // These sets are of triangles, which are numbered alike in both ledgers.
  var sets = UnionFind()
  for edge in 0..split_edges.count() {
    [one, other] = split_edges.sides_of(edge) else continue
    _ = sets.union(split.sources[one.face], split.sources[other.face])
  }

  sheets = sets.labels(unsplit.fates.size)
  for edge in 0..edges.count() {
    [one, other] = edges.sides_of(edge) else continue

    // An edge that's been split may have paired a crack's lip with a fin. But a face that collapsed
    // has to have a surface to come back to.
    is_gone = [one, other].any(side => split.fates[unsplit.sources[side.face]] is :dropped(_))
    if stops.has(edge) and not is_gone { continue }
    _ = sets.union(unsplit.sources[one.face], unsplit.sources[other.face])
  }

  var on_border = Map<Size, Size>()
  for edge in 0..split_edges.count() {
    [only] = split_edges.sides_of(edge) else continue
    triangle = split.sources[only.face]
    for end in [only.from, only.to] {
      _ = sets.union(on_border.get_or_insert(end, triangle), triangle)
    }
  }

  surfaces = sets.labels(unsplit.fates.size)
  Labels {
    sheet_of: unsplit.sources.map(triangle => sheets[triangle]),
    surface_of: unsplit.sources.map(triangle => surfaces[triangle]),
    open: Set.of(on_border.values().map(triangle => surfaces[triangle])),
  }
}

// Returns the stops to take back from the crowded edges between the suspects.
fn CrowdSearch.culprits(self, suspects: Set<Size>, stops: Stops) -> List<Landing> {
  var found = List<Landing>()
  for ends, parts in @parts_between(suspects, stops) {
    if parts.size < 3 { continue }
    for surface, crowd in parts.group_by(part => @labels.surface_of[part.face]) {
      // A surface with no border has no hole, and taking a stop back would only reopen a crack.
      if crowd.size < 3 or not @labels.open.has(surface) { continue }
      widest = @widest_stop(ends, crowd, stops) else continue
      if @is_crowded(ends, crowd) {
        found += clusters.companions(widest, @stops_at(widest.vertex, stops), stops, @edges)
      }
    }
  }

  found
}

fn CrowdSearch.parts_between(
  self,
  suspects: Set<Size>,
  stops: Stops,
) -> Map<Stretch, List<PartOnEdge>> {
  var counts = Map<Size, Int>()
  for vertex in suspects {
    for face in @faces_at[vertex] { counts.increment(face) }
  }

  var found = Map<Stretch, List<PartOnEdge>>(), seen = Set<List<Size>>()
  for face in counts.keys().filter(id => counts[id] > 1).sorted() {
    added = stops.around(@faces[face], @edges.around(face))
    for part in subdivide(@faces[face], added, @vertices) {
      // Copies of a part count as one, as they do in the mesh.
      if seen.has(part.sorted()) { continue }
      seen.add(part.sorted())
      for corner, far in part {
        ends = sorted_ends(part[(corner + 1) % 3], part[(corner + 2) % 3])
        if suspects.has(ends.0) and suspects.has(ends.1) {
          found.get_or_insert(ends, []).push(PartOnEdge { face, far })
        }
      }
    }
  }

  found
}

// Whether a surface has too many faces on an edge. Two each from several sheets are solids that
// touch. A fin, or a solid that touches itself, is told by its faces fanning out from the edge.
fn CrowdSearch.is_crowded(self, ends: Stretch, crowd: [PartOnEdge]) -> Bool {
  counts = crowd.group_by(part => @labels.sheet_of[part.face]).map((_, of_sheet) => of_sheet.size)
  if counts.all(count => count == 2) { return false }
  if counts.has(3) or crowd.any(part => @is_thin(@faces[part.face])) { return true }

  line = Segment(@vertices[ends.0], @vertices[ends.1])
  crowd.any(one => crowd.any(other => {
    one.far < other.far and line.spread(@vertices[one.far], @vertices[other.far]) <= @reach
  }))
}

fn CrowdSearch.is_thin(self, face: Face) -> Bool {
  (a, b, c) = (@vertices[face[0]], @vertices[face[1]], @vertices[face[2]])
  [(a, b, c), (b, c, a), (c, a, b)].any(
    ((from, to, far)) => Segment(from, to).passes_by(far, @reach)
  )
}

// Returns the stop that went farthest to put one of these faces on the edge. Taking that one back
// leaves a narrower crack closed. An edge that came in overshared keeps its stops.
fn CrowdSearch.widest_stop(self, ends: Stretch, crowd: [PartOnEdge], stops: Stops) -> Landing? {
  around = Set.of(crowd.flat_map(part => @edges.around(part.face)))
  (@stops_at(ends.0, stops) + @stops_at(ends.1, stops))
    .filter(stop => around.has(stop.edge) and @edges.sides_of(stop.edge).size <= 2)
    .max_by(stop => stop.offset)
}

// Returns a vertex's stops, except on the edges that it touches, which it always splits.
fn CrowdSearch.stops_at(self, vertex: Size, stops: Stops) -> List<Landing> {
  rest = @landings[@landings.partition_point(landing => landing.vertex < vertex)..]
  rest[..rest.partition_point(landing => landing.vertex == vertex)].filter(
    landing => not landing.is_touching and stops.stretch_at(landing, @edges) is none
  )
}
