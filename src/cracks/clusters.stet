// Groups a vertex's landings, so that those on neighboring edges are decided together.

import graph { UnionFind }
import ../topology/edges { Edges }
import ../topology/mesh { Face }
import ./landings { Landing, are_among }
import ./stops { Stops, Stretch }

// Landings of one vertex, on edges that are joined by the surface near it.
pub data Cluster {
  // The landings that aren't stops yet.
  pending: List<Landing> = [],
  has_crack: Bool = false,
  // Whether the vertex is already a corner of this cluster.
  is_attached: Bool = false,
}

// Returns the landings that aren't stops, and that no surface near their vertex joins to it. Those
// passed in have to be sorted by vertex.
pub fn unattached(landings: [Landing], stops: Stops, faces: [Face], edges: Edges) -> List<Landing> {
  claim are_among(result, landings)

  var found = List<Landing>()
  for of_vertex in landings.chunks_by(landing => landing.vertex) {
    invariant are_among(found, landings)

    if of_vertex.all(landing => stops.stretch_at(landing, edges) is none) { continue }
    for cluster in clusters_of(of_vertex, stops, faces, edges) {
      if not cluster.is_attached { found += cluster.pending }
    }
  }

  found
}

// Divides one vertex's landings into clusters.
pub fn clusters_of(
  landings: [Landing],
  stops: Stops,
  faces: [Face],
  edges: Edges,
) -> List<Cluster> {
  claim every cluster in result { are_among(cluster.pending, landings) }

  stretches = landings.map(landing => stops.stretch_at(landing, edges))
  var found = Map<Size, Cluster>()
  for at, label in cluster_labels(landings, stretches, edges) {
    invariant every _, earlier in found { are_among(earlier.pending, landings) }

    landing = landings[at]
    edit cluster = found.get_or_insert(label, Cluster {})
    is_corner = edges.sides_of(landing.edge).any(side => faces[side.face].has(landing.vertex))
    if is_corner or stretches[at] is none { cluster.is_attached = true }

    stretch = stretches[at] else continue
    if stops.is_unpaired(stretch) { cluster.has_crack = true }
    cluster.pending.push(landing)
  }

  found.values()
}

// Returns those of a vertex's stops that are in a cluster with one of them. They have to be taken
// back together, or a closed crack's lips would part.
pub fn companions(stop: Landing, others: [Landing], stops: Stops, edges: Edges) -> List<Landing> {
  labels =
    cluster_labels(others, others.map(other => some(stops.stretch_without(other, edges))), edges)
  by_edge = Map.of_pairs(List.filled_by(others.size, at => (others[at].edge, labels[at])))
  others.filter(other => by_edge[other.edge] == by_edge[stop.edge])
}

// Gives two landings the same label if their edges share a face or a stretch.
fn cluster_labels(landings: [Landing], stretches: [Stretch?], edges: Edges) -> List<Size> {
  var sets = UnionFind(), by_face = Map<Size, Size>(), by_stretch = Map<Stretch, Size>()
  for at, landing in landings {
    for side in edges.sides_of(landing.edge) {
      _ = sets.union(by_face.get_or_insert(side.face, at), at)
    }

    if stretches[at] is some(stretch) { _ = sets.union(by_stretch.get_or_insert(stretch, at), at) }
  }

  sets.labels(landings.size)
}
