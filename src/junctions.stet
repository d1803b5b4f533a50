// Closes cracks by splitting each edge at the corners that land partway along it.

import ./edges { Edges }
import ./geometry { Point }
import ./landings
import ./ledger { Ledger }
import ./mesh { Face }
import ./stops { Stops }
import ./subdivide

// Returns the account after splitting. `welded` can't have any splits yet.
//
// Only the welded edges are searched. Splitting bends an edge toward a corner, which can bring it
// within reach of another, and following those could drag the edge any distance.
pub fn close(take welded: Ledger, vertices: [Point], reach: F64) -> Ledger {
  claim result.fates.size == (old welded).fates.size
  claim keeps_faces_of(result, old welded)

  edges = Edges(welded.faces, vertices.size)
  found = landings.find(welded.faces, edges, vertices, reach)
  if found.is_empty() { return welded }

  stops = Stops.choose(found, welded.faces, edges, vertices.size, reach)
  var account = Ledger()
  for triangle, fate in welded.fates {
    invariant account.fates.size == triangle and keeps_faces_of(account, welded)

    match fate {
      // If splitting has dropped the original, its copy goes for the same reason.
      :dropped(:duplicate_of(original)) if account.fates[original] is :dropped(reason) =>
        account.drop(reason)
      :dropped(reason) => account.drop(reason)
      :split(_) => panic("welding doesn't split a triangle")
      :kept(id) => {
        (face, around) = (welded.faces[id], edges.around(id))
        if around.any(edge => stops.has(edge)) {
          account.split(subdivide.subdivide(face, stops_around(face, around, stops), vertices))
        } else {
          account.keep(face)
        }
      }
    }
  }

  account
}

fn stops_around(face: Face, around: [Size; 3], stops: Stops) -> [List<Size>; 3] {
  var found: [List<Size>; 3] = [[], [], []]
  for corner in 0..3 {
    found[corner] = stops.along(around[corner])
    if face[corner] > face[(corner + 1) % 3] { found[corner].reverse() }
  }

  found
}

// Whether each triangle that's still whole has the face that welding gave it.
spec fn keeps_faces_of(account: Ledger, welded: Ledger) -> Bool {
  every triangle in 0..account.fates.size {
    account.kept_face(triangle) is none or account.kept_face(triangle) == welded.kept_face(triangle)
  }
}
