// Cuts a hole into faces. Here a face's corners are positions in the hole's contour.

import ../topology/mesh { Face }
import ./contour { Contour }
import ./ears

// A hole with more edges is cut down to this many, before the search for the best patch.
const max_searched_edges = 100

// Returns faces that wind as the contour does, or none if no allowed patch was found. `may_join`
// says whether there may be a new edge between two corners.
pub fn faces_for(contour: Contour, may_join: fn(Size, Size) -> Bool) -> List<Face>? {
  (faces, corners) = try ears.cut(contour, max_searched_edges, may_join)
  faces + try cheapest(corners, contour, may_join)
}

// The cheapest way to fill the part of a hole that an edge cuts off, and the far corner of the face
// on that edge.
type Span { cost: F64, apex: Size }

// Finds the best of all the patches on some of a contour's corners, in cubic time.
fn cheapest(corners: [Size], contour: Contour, may_join: fn(Size, Size) -> Bool) -> List<Face>? {
  count = corners.size
  var spans = List.filled(count, List.filled(count, Span { cost: F64.infinity(), apex: 0 }))
  for to in 1..count {
    spans[to - 1][to].cost = 0.0
    for from in reverse 0..to - 1 {
      if to - from < count - 1 and not may_join(corners[from], corners[to]) { continue }
      for apex in from + 1..to {
        rest = spans[from][apex].cost + spans[apex][to].cost
        if rest >= spans[from][to].cost { continue }
        own = cost_of([corners[from], corners[apex], corners[to]], contour) else continue
        if rest + own < spans[from][to].cost { spans[from][to] = Span { cost: rest + own, apex } }
      }
    }
  }

  if not spans[0][count - 1].cost.is_finite() { return none }
  var faces = List<Face>(), pending: List<(Size, Size)> = [(0, count - 1)]
  while pending.pop() is some((from, to)) {
    if to == from + 1 { continue }
    apex = spans[from][to].apex
    faces.push([corners[from], corners[apex], corners[to]])
    pending += [(apex, to), (from, apex)]
  }

  faces
}

// Returns none for a face that isn't allowed. A flat hole's patches all have the same area, so
// there it's slivers that cost more.
fn cost_of(face: Face, contour: Contour) -> F64? {
  (base, height) = try contour.measure(face)
  if contour.is_flat { base / height } else { base * height }
}
