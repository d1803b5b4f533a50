// Finds the edges where two faces may disagree, by a slow, plain reading of README.md's rule for
// contacts. It shares no code with mend.

import math { pi }
import mend { Mended, Point }
import ../helpers/measures { faces_by_edge, pair, runs_along }

type Edge = [Size; 2]

type Model { mended: read Mended, sharing: Map<Edge, List<Size>> }

// Returns the edges that show a sign of being a contact. Every contact does.
pub fn possible_contacts(mended: Mended) -> List<[Size; 2]> {
  model = Model { mended, sharing: faces_by_edge(mended.mesh.faces) }
  shared = model.sharing.keys().filter(edge => model.sharing[edge].size == 2)
  outlined = shared.filter(edge => model.is_outlined(edge))
  clashes = shared.filter(edge => model.came_in_disagreeing(edge))

  var found = outlined.filter(edge => model.parts_two_solids(edge, outlined))
  var seen = Set<Size>()
  for face in 0..mended.mesh.faces.size {
    if seen.has(face) { continue }
    piece = model.piece_of(face, [])
    seen.add_all(piece)
    own = clashes.filter(edge => piece.has(model.sharing[edge][0]))
    agreements = shared.count(edge => piece.has(model.sharing[edge][0])) - own.size
    if agreements >= 16 * own.size
        and not model.is_fragment(piece)
        and own.all(edge => outlined.has(edge) or model.is_among_sheets(edge)) {
      found += own
    }
  }

  found
}

fn Model.came_in_disagreeing(self, edge: Edge) -> Bool {
  ways = @sharing[edge].map(id => runs_along(@mended.mesh.faces[id], edge) != @mended.flipped[id])
  ways[0] == ways[1]
}

// Returns the other ends of a vertex's open edges.
fn Model.tips(self, vertex: Size) -> List<Size> {
  List<Size>
    .filled_by(@mended.mesh.vertices.size, tip => tip)
    .filter(tip => @sharing.get(pair(vertex, tip))?.size == 1)
}

fn Model.is_on_overshared(self, vertex: Size) -> Bool {
  @sharing.any((edge, faces) => faces.size > 2 and edge.has(vertex))
}

// Returns the faces that can be reached from one, over edges that have two and aren't cut.
fn Model.piece_of(self, first: Size, cuts: [Edge]) -> Set<Size> {
  var piece = Set.of([first]), count = 0
  while count < piece.size {
    count = piece.size
    for edge, faces in @sharing {
      if faces.size == 2 and faces.any(id => piece.has(id)) and not cuts.has(edge) {
        piece.extend(faces)
      }
    }
  }

  piece
}

fn Model.is_fragment(self, piece: Set<Size>) -> Bool {
  piece.all(id => {
    @mended.mesh.faces[id].all(vertex => not @tips(vertex).is_empty() or @is_on_overshared(vertex))
  })
}

// Whether open edges outline two more triangles on an edge, which aren't both within its fold.
fn Model.is_outlined(self, edge: Edge) -> Bool {
  corners = @tips(edge[0]).filter(tip => @tips(edge[1]).has(tip))
  (inside, outside, is_level) = @count_by_side(corners, edge, F64(1).to_radians())
  inside + outside >= 2 and outside > 0 and (inside > 0 or not is_level)
}

fn Model.parts_two_solids(self, edge: Edge, outlined: [Edge]) -> Bool {
  faces = @sharing[edge]
  not @piece_of(faces[0], outlined).has(faces[1])
    and not faces.any(face => @is_fragment(@piece_of(face, [edge])))
}

// Whether both ends are on borders, and one has an overshared edge, or open edges on both sides.
fn Model.is_among_sheets(self, edge: Edge) -> Bool {
  edge.all(end => not @tips(end).is_empty()) and edge.any(end => {
    (inside, outside, _) = @count_by_side(@tips(end), edge, F64(10).to_radians())
    @is_on_overshared(end) or (inside > 0 and outside > 0)
  })
}

// Looks along an edge, at the vertices that are more than an angle from both of its faces. Returns
// how many are within their fold, how many aren't, and whether the faces are that near to level.
fn Model.count_by_side(self, vertices: [Size], edge: Edge, least: F64) -> (Int, Int, Bool) {
  far = @sharing[edge].flat_map(id => @mended.mesh.faces[id].filter(vertex => not edge.has(vertex)))
  axis = @heading(edge[0], edge[1])
  y = axis.cross(@heading(edge[0], far[0])).normalize_or_zero()
  bearings = ([far[1]] + vertices).map(vertex => {
    way = @heading(edge[0], vertex)
    way.dot(y).atan2(way.dot(y.cross(axis)))
  })

  fold = bearings[0]
  clear = bearings[1..].filter(at => max(at.cos(), (at - fold).cos()) < least.cos())
  inside = clear.count(at => min(0.0, fold) < at < max(0.0, fold))
  (inside, clear.size - inside, fold.abs() >= pi - least)
}

fn Model.heading(self, from: Size, to: Size) -> Point {
  step = @mended.mesh.vertices[to] * 0.5 - @mended.mesh.vertices[from] * 0.5
  (step / step.max_abs_component()).normalize_or_zero()
}
