// Chooses which landings become stops, the vertices at which an edge is split.
//
// Among thin faces, a vertex is near edges of its own surface with no crack between, and splitting
// those would only do harm. So whole seams are closed first, and then the other cracks from the
// narrowest up, by the vertices that are still on a border. A vertex leaves an edge alone once
// unbroken surface joins the two.

import ../topology/edges { Edges }
import ../topology/mesh { Face }
import ./clusters { clusters_of }
import ./landings { Landing, are_among }
import ./meetings
import ./seams
import ./stops { Stops }

// Each round closes cracks up to twice as wide as the one before, and the last goes to the reach.
const rounds = 12

// The landings have to be sorted by vertex and then by edge.
pub fn choose_stops(
  landings: [Landing],
  faces: [Face],
  edges: Edges,
  vertex_count: Size,
  reach: F64,
) -> Stops {
  claim result.are_from(landings)

  var stops = Stops(seams.find(landings, faces, edges, vertex_count), edges)

  // Outside a seam, both halves have to be shorter than the whole, or two edges from one vertex
  // could each be sent through the other's far end.
  shortening = landings.filter(landing => landing.is_shortening)

  // Each item has one vertex's landings, until all of them are stops.
  var undecided = shortening.chunks_by(landing => landing.vertex)
  on_border = stops.border_vertices(vertex_count)
  for halvings in reverse 0..rounds {
    invariant stops.are_from(landings)
      and every of_vertex in undecided { are_among(of_vertex, landings) }

    width = reach.ldexp(-halvings)
    var chosen = List<Landing>()
    for of_vertex in undecided {
      invariant are_among(chosen, landings)

      if not on_border[of_vertex[0].vertex] { continue }
      near = of_vertex.filter(landing => landing.offset <= width)
      for cluster in clusters_of(near, stops, faces, edges) {
        if cluster.has_crack { chosen += cluster.pending }
      }
    }

    stops.add(chosen, edges)
    undecided.retain(
      of_vertex => of_vertex.any(landing => stops.stretch_at(landing, edges) is not none)
    )
  }

  stops.add(meetings.find(undecided, stops, faces, edges, vertex_count), edges)
  stops
}
