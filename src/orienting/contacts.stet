// Finds contacts: the edges where solids only touch, but where holes have left just two faces.
//
// Both ends of such an edge are on borders. So are those of any edge across a strip, or between two
// holes in one surface, so it also takes a sign that the edge has lost faces.

import math { pi }
import ../space/segment { Segment }
import ../topology/edges { Edges, are_exact }
import ../topology/mesh { Mesh, is_on_border }
import ../topology/pieces { Contacts, Pieces, span_borders }
import ../topology/sides { Side }

// How far from both faces an open edge has to be turned, to show where another face was. One that's
// nearer may be the border of a bent sheet. A whole triangle's outline leaves less doubt.
const least_border_angle = F64(10).to_radians()
const least_triangle_angle = F64(1).to_radians()

// A piece whose faces agree at fewer edges than this, for each where they don't, may do so by
// chance.
const least_agreements = 16

// The sides of an edge that has two.
type Hinge { one: Side, other: Side }

type ContactSearch {
  mesh: read Mesh,
  edges: read Edges,
  reach: F64,
  // The other ends of each vertex's open edges, in order.
  tips: List<List<Size>>,
  // Whether each vertex is on an overshared edge.
  is_on_overshared: List<Bool>,
}

// The mesh's faces have to wind as they came in.
pub fn find(mesh: Mesh, edges: Edges, reach: F64) -> Contacts {
  proved require edges.faces == mesh.faces
  claim span_borders(result, mesh.faces)

  search = ContactSearch(mesh, edges, reach)
  var outlined = List<Hinge>(), has_clash = false
  for edge in 0..edges.count() {
    hinge = search.hinge(edge) else continue
    if not search.spans_borders(hinge) { continue }
    if search.has_lost_two_triangles(hinge) { outlined.push(hinge) }
    if not hinge.agrees() { has_clash = true }
  }

  var found = List<Hinge>()
  if not outlined.is_empty() {
    found += search.between_solids(outlined, Pieces(edges, mesh.faces.size, ends_of(outlined)))
  }

  if has_clash {
    found += search.explained_clashes(Pieces(edges, mesh.faces.size, Contacts()))
  }

  prove search.all_span_borders(found)

  ends_of(found)
}

fn ends_of(hinges: [Hinge]) -> Contacts {
  claim every ends in result {
    any hinge in hinges { hinge.one.ends() == ends }
  }

  Set.of(hinges.map(hinge => hinge.one.ends()))
}

fn Hinge.agrees(self) -> Bool { @one.from != @other.from }

fn ContactSearch.new(mesh: Mesh, edges: Edges, reach: F64) -> ContactSearch {
  claim every vertex, tips in result.tips { tips.is_empty() or is_on_border(edges.faces, vertex) }

  proof are_exact(edges)
  var tips = List<List<Size>>.filled(mesh.vertices.size, [])
  var is_on_overshared = List.filled(mesh.vertices.size, false)
  for edge in 0..edges.count() {
    (low, high) = edges.ends(edge)
    if edges.sides_of(edge).size == 1 {
      tips[low].push(high)
      tips[high].push(low)
    } else if edges.sides_of(edge).size > 2 {
      for end in [low, high] { is_on_overshared[end] = true }
    }
  }

  ContactSearch { mesh, edges, reach, tips, is_on_overshared }
}

fn ContactSearch.hinge(self, edge: Size) -> Hinge? {
  [one, other] = @edges.sides_of(edge) else return none
  Hinge { one, other }
}

fn ContactSearch.spans_borders(self, hinge: Hinge) -> Bool {
  not @tips[hinge.one.from].is_empty() and not @tips[hinge.one.to].is_empty()
}

// Whether open edges outline two more triangles on a hinge. Those within its fold don't show two
// solids, since holes in one convex solid can leave them.
fn ContactSearch.has_lost_two_triangles(self, hinge: Hinge) -> Bool {
  // The tip of a cone can have thousands of open edges, so those of the other end are tried.
  var (few, many) = hinge.one.ends()
  if @tips[few].size > @tips[many].size { swap(edit few, edit many) }
  corners = @tips[few].filter(tip => {
    @tips[many].get(@tips[many].partition_point(earlier => earlier < tip)) == tip
  })

  if corners.size < 2 { return false }
  is_in_fold = @are_in_fold(corners, hinge, least_triangle_angle)
  is_in_fold.size >= 2 and is_in_fold.has(false)
}

// Takes the pieces that there are without these hinges. Returns the hinges that are between two of
// them, unless either is a mere fragment.
fn ContactSearch.between_solids(self, hinges: [Hinge], pieces: Pieces) -> List<Hinge> {
  has_interior = pieces.have_interiors(@mesh, @edges)
  hinges.filter(hinge => {
    (one, other) = (pieces.piece_of[hinge.one.face], pieces.piece_of[hinge.other.face])
    one != other and has_interior[one] and has_interior[other]
  })
}

// Returns the hinges that came in disagreeing, in each piece where they may all be contacts. A
// piece that disagrees elsewhere too is just badly wound.
fn ContactSearch.explained_clashes(self, pieces: Pieces) -> List<Hinge> {
  claim @all_span_borders(result)

  var agreements = List.filled(pieces.all.size, 0), clashes = List<Hinge>()
  for edge in 0..@edges.count() {
    hinge = @hinge(edge) else continue
    if hinge.agrees() {
      agreements[pieces.piece_of[hinge.one.face]] += 1
    } else {
      clashes.push(hinge)
    }
  }

  has_interior = pieces.have_interiors(@mesh, @edges)
  var explained = List<Hinge>()
  for piece, own in clashes.group_by(hinge => pieces.piece_of[hinge.one.face]) {
    if has_interior[piece]
        and agreements[piece] >= least_agreements * own.size
        and own.all(hinge => @spans_borders(hinge))
        and own.all(hinge => @is_among_sheets(hinge)) {
      explained.extend(own)
    }
  }

  explained
}

// Whether there's more than one sheet at either end of a hinge. An overshared edge shows that, and
// so do open edges both in front of the faces and behind them.
fn ContactSearch.is_among_sheets(self, hinge: Hinge) -> Bool {
  @has_lost_two_triangles(hinge) or [hinge.one.from, hinge.one.to].any(end => {
    is_in_fold = @are_in_fold(@tips[end], hinge, least_border_angle)
    @is_on_overshared[end] or (is_in_fold.has(true) and is_in_fold.has(false))
  })
}

// For each of the vertices that's clear of a hinge's faces, returns whether it's in the smaller of
// the two angles between them. If the faces are level, the first vertex's side counts as that.
fn ContactSearch.are_in_fold(self, vertices: [Size], hinge: Hinge, least_angle: F64) -> List<Bool> {
  line = Segment(@mesh.vertices[hinge.one.low()], @mesh.vertices[hinge.one.high()])
  (one, other) = (hinge.one.far_corner(@mesh), hinge.other.far_corner(@mesh))
  fold = line.turn(one, other)
  is_between = vertices.filter_map(vertex => {
    point = @mesh.vertices[vertex]
    is_clear = line.offset(point) > @reach + line.rounding_error(point)
      and min(line.angle(point, one), line.angle(point, other)) > least_angle
    if is_clear { some(line.turn(one, point) < fold) } else { none }
  })

  is_level = (fold - pi).abs() <= least_angle
  is_between.map(side => side == if is_level { is_between[0] } else { fold < pi })
}

spec fn ContactSearch.has_tips(self, vertex: Size) -> Bool {
  @tips.get(vertex) is some(tips) and tips.size > 0
}

spec fn ContactSearch.all_span_borders(self, hinges: [Hinge]) -> Bool {
  every hinge in hinges { @has_tips(hinge.one.from) and @has_tips(hinge.one.to) }
}
