// Says what each fate means, for the claims. Vertices are numbered as welding left them, and faces
// wind as they did before any flip. Scraps haven't been dropped yet.

import ../cracks/ledger { Ledger }
import ../cracks/stops { are_along }
import ../cracks/subdivide { outline_of, tiles }
import ../space/geometry { Point }
import ../topology/mesh { Face, is_collapsed, repeats }
import ../welding/weld { Welding }

part proofs/fates

pub spec fn are_true(account: Ledger, welding: Welding, reach: F64) -> Bool {
  every triangle in 0..account.fates.size { is_true(triangle, account, welding, reach) }
}

pub spec fn is_true(triangle: Int, account: Ledger, welding: Welding, reach: F64) -> Bool {
  fate = account.fates.get(triangle) else return false
  whole = welding.whole(triangle) else return fate is :dropped(:not_finite)
  match fate {
    :kept(face) => account.faces[face] == whole
    // Each of its faces is one of its parts, and none of its parts is missing from the mesh.
    :split(faces) => any parts: List<Face> {
      divides(whole, parts, welding.vertices, reach)
        and (every face in faces { parts.has(account.faces[face]) })
        and account.has_all_before(triangle + 1, parts)
    }
    :dropped(:not_finite | :scrap) => false
    :dropped(:collapsed) => is_collapsed(whole) or any parts: List<Face> {
      divides_in_some_order(whole, parts, welding.vertices, reach) and parts.size == 0
    }
    :dropped(:covered) => any parts: List<Face> {
      divides_in_some_order(whole, parts, welding.vertices, reach)
        and parts.size > 0
        and account.has_all_before(triangle, parts)
    }
    :dropped(:duplicate_of(original)) => original < triangle
      and account.fates[original] is not :dropped(_)
      and not is_collapsed(whole)
      and (account.has_from(original, whole)
        or (welding.whole(original) is some(same) and repeats(whole, same)))
  }
}

// Whether the parts tile a face, once some of the vertices that land on its sides are added to
// them.
pub spec fn divides(whole: Face, parts: [Face], vertices: [Point], reach: F64) -> Bool {
  any stops: [List<Size>; 3] {
    are_around(whole, stops, vertices, reach) and tiles(parts, outline_of(whole, stops))
  }
}

// A copy of a dropped triangle may have its corners in another order.
spec fn divides_in_some_order(whole: Face, parts: [Face], vertices: [Point], reach: F64) -> Bool {
  any same: Face {
    repeats(whole, same) and repeats(same, whole) and divides(same, parts, vertices, reach)
  }
}

// Whether each side's stops land on it, in order. An edge is measured from its lower vertex.
pub spec fn are_around(whole: Face, stops: [List<Size>; 3], vertices: [Point], reach: F64) -> Bool {
  every side in 0..3 {
    are_between(whole[side], whole[(side + 1) % 3], stops[side], vertices, reach)
  }
}

spec fn are_between(from: Size, to: Size, stops: [Size], vertices: [Point], reach: F64) -> Bool {
  are_along(
    if from > to { stops.reversed() } else { stops },
    (min(from, to), max(from, to)),
    vertices,
    reach,
  )
}
