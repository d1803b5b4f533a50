// Finds the corners that lie partway along an edge.

import ../space/geometry { Point }
import ../space/point_tree { Entry, PointTree }
import ../space/segment { Segment }
import ../topology/edges { Edges }
import ../topology/mesh { Ends, Face }

pub data Landing {
  vertex: Size,
  edge: Size,
  // This grows from the edge's lower vertex to its higher one.
  progress: F64,
  // The vertex's distance from the edge.
  offset: F64,
  // Whether that distance is only rounding error.
  is_touching: Bool,
  // Whether both halves of the edge would be shorter than the whole.
  is_shortening: Bool,
}

// A key that sorts an edge's landings from its lower vertex to its higher one.
pub fn Landing.order(self) -> (F64, Size) { (@progress, @vertex) }

// Returns every landing, sorted by vertex and then by edge.
pub fn find(faces: [Face], edges: Edges, vertices: [Point], reach: F64) -> List<Landing> {
  claim are_true(result, edges, vertices, reach)

  tree = corner_tree(faces, vertices)
  var found = List<Landing>()
  for edge in 0..edges.count() {
    invariant are_true(found, edges, vertices, reach)

    (low, high) = edges.ends(edge)
    segment = Segment(vertices[low], vertices[high])
    tree.search(
      box => segment.may_reach(box, reach),
      entry => {
        if not segment.passes_by(entry.point, reach) { return }
        offset = segment.offset(entry.point)
        found.push(Landing {
          vertex: entry.id,
          edge,
          progress: segment.progress(entry.point),
          offset,
          is_touching: offset <= segment.rounding_error(entry.point),
          is_shortening: segment.is_shortened_by(entry.point),
        })
      },
    )
  }

  found.sort_by_int(landing => landing.vertex)
  found
}

// This leaves out the vertices that only dropped triangles had.
fn corner_tree(faces: [Face], vertices: [Point]) -> PointTree {
  claim every entry in result.entries {
    entry.id < vertices.size and identical(entry.point, vertices[entry.id])
  }

  var is_used = List.filled(vertices.size, false), entries = List<Entry>()
  for face in faces {
    for id in face {
      if not replace(edit is_used[id], true) { entries.push(Entry { point: vertices[id], id }) }
    }
  }

  PointTree(entries)
}

// Returns how far along an edge a vertex lands, or none if it doesn't.
pub spec fn progress_along(vertex: Size, ends: Ends, vertices: [Point], reach: F64) -> F64? {
  opaque

  point = try vertices.get(vertex)
  segment = Segment(try vertices.get(ends.0), try vertices.get(ends.1))
  if segment.passes_by(point, reach) { segment.progress(point) } else { none }
}

pub spec fn are_true(landings: [Landing], edges: Edges, vertices: [Point], reach: F64) -> Bool {
  every landing in landings {
    landing.edge < edges.count()
      and progress_along(landing.vertex, edges.ends(landing.edge), vertices, reach)
        == landing.progress
  }
}

pub spec fn are_among(chosen: [Landing], all: [Landing]) -> Bool {
  every landing in chosen { is_among(landing, all) }
}

spec fn is_among(landing: Landing, all: [Landing]) -> Bool {
  any other in all { identical(landing, other) }
}
