// Merges nearby corners into shared vertices.

import ./geometry { Bounds, Point, distance, is_within }
import ./point_tree { Entry, PointTree }

// vertex_of has a position in `vertices` for each corner.
pub data Welded { vertices: List<Point>, vertex_of: List<Size> }

// The best vertex that a corner has been offered so far.
type Offer { vertex: Size, gap: F64 }

// A corner becomes a vertex if no earlier vertex is within reach, and each corner goes to its
// nearest vertex. Vertices never move or merge, so a chain of neighbors can't drag a corner along.
// Every corner has to be finite.
pub fn weld(corners: [Point], reach: F64) -> Welded {
  claim result.vertex_of.size == corners.size
  claim every vertex in result.vertices {
    any corner in corners { identical(vertex, corner) }
  }

  claim every id, vertex in result.vertex_of {
    is_within(corners[id], result.vertices.get(vertex), reach)
  }

  tree = PointTree(List.filled_by(corners.size, id => Entry { point: corners[id], id }))
  var vertices = List<Point>(), offers = List<Offer?>.filled(corners.size, none)
  for id, corner in corners {
    invariant are_within(corners, offers, vertices, reach)

    if offers[id] is not none { continue }
    vertex = vertices.size
    vertices.push(corner)
    tree.search(
      bounds => bounds.is_near(Bounds.at(corner), reach),
      entry => {
        gap = distance(corners[entry.id], corner)
        if gap <= reach and (offers[entry.id] is not some(best) or gap < best.gap) {
          offers[entry.id] = Offer { vertex, gap }
        }
      },
    )
  }

  vertex_of = offers.map(offer => offer?.vertex else panic("a corner is within reach of itself"))
  Welded { vertices, vertex_of }
}

spec fn are_within(corners: [Point], offers: [Offer?], vertices: [Point], reach: F64) -> Bool {
  offers.size == corners.size and every id, offer in offers {
    if offer is some(best) { is_within(corners[id], vertices.get(best.vertex), reach) }
  }
}
