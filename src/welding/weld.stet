// Merges nearby corners into shared vertices.

import ../space/geometry { Bounds, Point, Triangle, distance, is_within }
import ../space/point_tree { Entry, PointTree }
import ../topology/mesh { Face, is_in_place }

// `wholes` has each triangle's three vertices, or none if it isn't finite.
pub data Welding { vertices: List<Point>, wholes: List<Face?> }

// vertex_of has a position in `vertices` for each corner.
pub data MergedCorners { vertices: List<Point>, vertex_of: List<Size> }

// The best vertex that a corner has been offered so far.
type Offer { vertex: Size, gap: F64 }

pub fn Welding.new(triangles: [Triangle], reach: F64) -> Welding {
  claim result.is_of(triangles, reach)

  // `starts` says where each triangle is in `corners`, which leaves out those that aren't finite.
  var corners = List<Point>(), starts = List<Size?>()
  for id, triangle in triangles {
    invariant starts.size == id and every corner in corners { is_corner(corner, triangles) }
    invariant every earlier, start in starts {
      if start is some(at) {
        at + 3 <= corners.size
          and every k in 0..3 { identical(corners[at + k], triangles[earlier][k]) }
          and is_finite(triangles[earlier])
      } else {
        not is_finite(triangles[earlier])
      }
    }

    if triangle.all(corner => corner.is_finite()) {
      starts.push(corners.size)
      corners.extend(triangle)
    } else {
      starts.push(none)
    }
  }

  MergedCorners { vertices, vertex_of } = merge_corners(corners, reach)
  wholes =
    starts.map(start => start.map(at => [vertex_of[at], vertex_of[at + 1], vertex_of[at + 2]]))
  Welding { vertices, wholes }
}

// A corner becomes a vertex if no earlier vertex is within reach, and each corner goes to its
// nearest vertex. Vertices never move or merge, so a chain of neighbors can't drag a corner along.
// Every corner has to be finite.
pub fn merge_corners(corners: [Point], reach: F64) -> MergedCorners {
  claim result.vertex_of.size == corners.size
  claim every vertex in result.vertices {
    any corner in corners { identical(vertex, corner) }
  }

  claim every id, vertex in result.vertex_of {
    is_within(corners[id], result.vertices.get(vertex), reach)
  }

  tree = PointTree(List.filled_by(corners.size, id => Entry { point: corners[id], id }))
  var vertices = List<Point>(), offers = List<Offer?>.filled(corners.size, none)
  for id, corner in corners {
    invariant are_within(corners, offers, vertices, reach)

    if offers[id] is not none { continue }
    vertex = vertices.size
    vertices.push(corner)
    tree.search(
      bounds => bounds.is_near(Bounds.at(corner), reach),
      entry => {
        gap = distance(corners[entry.id], corner)
        if gap <= reach and (offers[entry.id] is not some(best) or gap < best.gap) {
          offers[entry.id] = Offer { vertex, gap }
        }
      },
    )
  }

  vertex_of = offers.map(offer => offer?.vertex else panic("a corner is within reach of itself"))
  MergedCorners { vertices, vertex_of }
}

// Whether each vertex is one of the corners, and each finite triangle's corners are within reach of
// its vertices.
pub spec fn Welding.is_of(self, triangles: [Triangle], reach: F64) -> Bool {
  (every vertex in @vertices { is_corner(vertex, triangles) })
    and @wholes.size == triangles.size
    and every id, triangle in triangles {
      if @wholes[id] is some(whole) {
        is_finite(triangle) and is_in_place(triangle, whole, @vertices, reach)
      } else {
        not is_finite(triangle)
      }
    }
}

pub spec fn Welding.whole(self, triangle: Int) -> Face? { try @wholes.get(triangle) }

pub spec fn is_corner(vertex: Point, triangles: [Triangle]) -> Bool {
  any triangle in triangles {
    any corner in triangle { identical(vertex, corner) }
  }
}

spec fn is_finite(triangle: Triangle) -> Bool {
  every corner in triangle { corner.is_finite() }
}

spec fn are_within(corners: [Point], offers: [Offer?], vertices: [Point], reach: F64) -> Bool {
  offers.size == corners.size and every id, offer in offers {
    if offer is some(best) { is_within(corners[id], vertices.get(best.vertex), reach) }
  }
}
