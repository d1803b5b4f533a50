// Closes cracks by splitting each edge at the corners that land partway along it.

import ../specs/fates
import ../topology/edges { Edges, join_the_corners }
import ../topology/mesh { Face, is_collapsed, repeats }
import ../welding/weld { Welding }
import ./choosing { choose_stops }
import ./crowding
import ./landings
import ./ledger { Ledger }
import ./leftovers
import ./necks
import ./stops { Stops }
import ./subdivide

// Returns the account after splitting.
//
// Only the welded edges are searched. Splitting bends an edge toward a corner, which can bring it
// within reach of another, and following those could drag the edge any distance.
pub fn close(welding: Welding, reach: F64) -> Ledger {
  claim result.fates.size == welding.wholes.size and fates.are_true(result, welding, reach)

  vertices = welding.vertices
  unsplit = record_wholes(welding)
  edges = Edges(unsplit.faces, vertices.size)
  found = landings.find(unsplit.faces, edges, vertices, reach)
  proof unsplit_fates_are_true(unsplit, welding, reach)
  if found.is_empty() { return unsplit }

  var stops = choose_stops(found, unsplit.faces, edges, vertices.size, reach)
  stops.add(leftovers.worth_splitting(found, stops, unsplit.faces, edges, vertices), edges)
  stops.add(necks.find(found, stops, unsplit.faces, edges, vertices), edges)
  account = split(unsplit, stops, edges, welding, reach)
  if not crowding.relieve(edit stops, found, unsplit, account, edges, vertices, reach) {
    return account
  }

  split(unsplit, stops, edges, welding, reach)
}

fn split(unsplit: Ledger, stops: Stops, edges: Edges, welding: Welding, reach: F64) -> Ledger {
  proved require unsplit.fates.size == welding.wholes.size and is_unsplit(unsplit, welding)
  proved require edges.faces == unsplit.faces and stops.lie_along(edges, welding.vertices, reach)
  claim result.fates.size == welding.wholes.size and fates.are_true(result, welding, reach)

  vertices = welding.vertices
  var account = Ledger()
  for triangle, fate in unsplit.fates {
    invariant account.fates.size == triangle and fates.are_true(account, welding, reach)

    spec before = account
    match fate {
      // If splitting has dropped the original, its copy goes for the same reason.
      :dropped(:duplicate_of(original)) if account.fates[original] is :dropped(reason) => {
        account.drop(reason)
        proof fates.stay_true(before, account, welding, reach)
        proof fates.hold_for_a_copy(triangle, original, account, welding, reach)
      }
      :dropped(reason) => {
        account.drop(reason)
        prove fates.is_true(triangle, account, welding, reach)
      }
      :split(_) => panic("welding doesn't split a triangle")
      :kept(id) => {
        (face, around) = (unsplit.faces[id], edges.around(id))
        if around.any(edge => stops.has(edge)) {
          added = stops.around(face, around)
          proof join_the_corners(edges, id)
          prove fates.are_around(face, added, vertices, reach)
          parts = subdivide.subdivide(face, added, vertices)
          prove fates.divides(face, parts, vertices, reach)
          account.split(parts)
          proof fates.hold_for_a_split(triangle, face, parts, account, welding, reach)
        } else {
          account.keep(face)
          prove fates.is_true(triangle, account, welding, reach)
        }
      }
    }

    proof fates.stay_true(before, account, welding, reach)
  }

  account
}

// Returns the account before splitting.
fn record_wholes(welding: Welding) -> Ledger {
  claim result.fates.size == welding.wholes.size and is_unsplit(result, welding)

  var account = Ledger()
  for triangle, whole in welding.wholes {
    invariant account.fates.size == triangle and is_unsplit(account, welding)

    if whole is some(face) { account.keep(face) } else { account.drop(:not_finite) }
  }

  account
}

// Whether each fate follows from welding alone.
spec fn is_unsplit(account: Ledger, welding: Welding) -> Bool {
  every triangle, fate in account.fates {
    if welding.whole(triangle) is some(whole) {
      match fate {
        :kept(face) => account.faces[face] == whole
        :dropped(:collapsed) => is_collapsed(whole)
        :dropped(:duplicate_of(original)) => original < triangle
          and account.fates[original] is :kept(_)
          and not is_collapsed(whole)
          and welding.whole(original) is some(same)
          and repeats(whole, same)
        else => false
      }
    } else {
      fate is :dropped(:not_finite)
    }
  }
}

proof fn unsplit_fates_are_true(account: Ledger, welding: Welding, reach: F64) {
  require is_unsplit(account, welding)
  claim fates.are_true(account, welding, reach)
}
