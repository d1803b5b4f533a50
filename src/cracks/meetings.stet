// Finds the landings that call for a split though they close no crack: a vertex that touches an
// edge, as in a face with no area, or a border that meets another surface. Closed surfaces that
// only come near each other, like the two sides of a blade, are left apart.

import graph { UnionFind }
import ../topology/edges { Edges }
import ../topology/mesh { Face }
import ./clusters { clusters_of }
import ./landings { Landing, are_among }
import ./stops { Stops, Stretch }

// Each item of `undecided` has one vertex's landings.
pub fn find(
  undecided: [[Landing]],
  stops: Stops,
  faces: [Face],
  edges: Edges,
  vertex_count: Size,
) -> List<Landing> {
  claim every all: List<Landing> {
    if every of_vertex in undecided { are_among(of_vertex, all) } { are_among(result, all) }
  }

  on_border = stops.border_vertices(vertex_count)
  var touching = List<Landing>(), near = List<Landing>()
  for of_vertex in undecided {
    invariant every all: List<Landing> {
      if every each in undecided { are_among(each, all) } {
        are_among(touching, all) and are_among(near, all)
      }
    }

    for cluster in clusters_of(of_vertex, stops, faces, edges) {
      is_met = (on_border[of_vertex[0].vertex] or cluster.has_crack) and not cluster.is_attached

      // A closed crack's lips share a stretch, and splitting just one would open it again.
      exact = cluster.pending.filter(landing => landing.is_touching)
      touched = Set.of(exact.map(landing => stops.stretch_at(landing, edges)))
      touching += cluster.pending.filter(landing => touched.has(stops.stretch_at(landing, edges)))
      if is_met {
        near += cluster.pending.filter(landing => not touched.has(stops.stretch_at(landing, edges)))
      }
    }
  }

  touching + between_surfaces(near, stops, faces, edges)
}

// Returns the landings whose vertex isn't on the same surface as their edge.
fn between_surfaces(
  landings: [Landing],
  stops: Stops,
  faces: [Face],
  edges: Edges,
) -> List<Landing> {
  claim are_among(result, landings)

  if landings.is_empty() { return [] }
  surfaces = surface_labels(stops, faces.size, edges)
  var at_vertex = Map.of(landings, landing => (landing.vertex, Set<Size>()))
  for id, face in faces {
    for vertex in face {
      if edit at_vertex.get(vertex) is some(labels) { labels.add(surfaces[id]) }
    }
  }

  landings.filter(landing => {
    edges.sides_of(landing.edge).all(side => not at_vertex[landing.vertex].has(surfaces[side.face]))
  })
}

// Gives two faces the same label if they're neighbors, across a sound edge or a closed crack.
fn surface_labels(stops: Stops, face_count: Size, edges: Edges) -> List<Size> {
  var sets = UnionFind(), by_stretch = Map<Stretch, Size>()
  for edge in 0..edges.count() {
    match edges.sides_of(edge) {
      [one, other] => _ = sets.union(one.face, other.face)
      [only] => for stretch in stops.stretches_of(edge, edges) {
        _ = sets.union(by_stretch.get_or_insert(stretch, only.face), only.face)
      }
      else => {}
    }
  }

  sets.labels(face_count)
}
