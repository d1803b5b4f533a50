// Closes cracks by splitting each edge at the corners that land partway along it.

import ./edges { Edges }
import ./geometry { Point }
import ./ledger { Ledger }
import ./mesh { Face }
import ./point_tree { Entry, PointTree }
import ./segment { Segment }
import ./subdivide

// A vertex that lies along an edge. Its progress is measured from the edge's lower vertex.
type Landing { vertex: Size, edge: Size, progress: F64 }

// Returns the account after splitting. `welded` can't have any splits yet.
//
// There's only one round. Splitting bends an edge toward a corner, which can bring it within reach
// of another, and following those could drag the edge any distance.
pub fn close(take welded: Ledger, vertices: [Point], reach: F64) -> Ledger {
  edges = Edges(welded.faces, vertices.size)
  stops = stops_by_edge(welded.faces, edges, vertices, reach)
  if stops.is_empty() { return welded }

  var account = Ledger()
  for fate in welded.fates {
    match fate {
      // If splitting has dropped the original, its copy goes for the same reason.
      :dropped(:duplicate_of(original)) if account.fates[original] is :dropped(reason) =>
        account.drop(reason)
      :dropped(reason) => account.drop(reason)
      :split(_) => panic("welding doesn't split a triangle")
      :kept(id) => {
        (face, around) = (welded.faces[id], edges.around(id))
        if around.any(edge => stops.has(edge)) {
          account.split(subdivide.subdivide(face, stops_around(face, around, stops), vertices))
        } else {
          account.keep(face)
        }
      }
    }
  }

  account
}

// Returns the vertices to put on each edge that has any, in order from its lower vertex. All of an
// edge's faces get the same ones, so that a split can't open a new crack.
fn stops_by_edge(
  faces: [Face],
  edges: Edges,
  vertices: [Point],
  reach: F64,
) -> Map<Size, List<Size>> {
  var landings = find_landings(faces, edges, vertices, reach)
  landings.sort_by(landing => (landing.progress, landing.vertex))
  var stops = Map<Size, List<Size>>()
  for landing in landings { stops.get_or_insert(landing.edge, []).push(landing.vertex) }
  stops
}

fn stops_around(face: Face, around: [Size; 3], stops: Map<Size, List<Size>>) -> [List<Size>; 3] {
  var found: [List<Size>; 3] = [[], [], []]
  for corner in 0..3 {
    found[corner] = stops.get(around[corner]) else continue
    if face[corner] > face[(corner + 1) % 3] { found[corner].reverse() }
  }

  found
}

fn find_landings(faces: [Face], edges: Edges, vertices: [Point], reach: F64) -> List<Landing> {
  tree = corner_tree(faces, vertices)
  var landings = List<Landing>()
  for edge in 0..edges.count() {
    segment = segment_of(edges, edge, vertices)
    tree.search(
      box => segment.may_reach(box, reach),
      entry => {
        if segment.passes_by(entry.point, reach) {
          landings.push(Landing { vertex: entry.id, edge, progress: segment.progress(entry.point) })
        }
      },
    )
  }

  landings
}

fn segment_of(edges: Edges, edge: Size, vertices: [Point]) -> Segment {
  side = edges.sides_of(edge)[0]
  Segment(vertices[side.low()], vertices[side.high()])
}

// This leaves out the vertices that only dropped triangles had.
fn corner_tree(faces: [Face], vertices: [Point]) -> PointTree {
  var is_used = List.filled(vertices.size, false), entries = List<Entry>()
  for face in faces {
    for id in face {
      if not replace(edit is_used[id], true) { entries.push(Entry { point: vertices[id], id }) }
    }
  }

  PointTree(entries)
}
