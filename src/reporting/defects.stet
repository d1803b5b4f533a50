// Lists the defects that remain in a mesh.

import ../topology/edges { Edges, are_exact }
import ../topology/mesh { Face, do_clash, faces_at }
import ../topology/pieces {
  Contacts, Pieces, cannot_agree, has_face, is_connected, is_contact, joined_at, span_borders,
  would_clash,
}
import ../topology/sides { Side }
import ../topology/walks

part proofs/defects

pub data Report {
  borders: List<Border>,
  overshared_edges: List<OversharedEdge>,
  one_sided_pieces: List<OneSidedPiece>,
}

// A run of edges that have only one face. A loop also has an edge from its last vertex to its
// first, and any other border ends at overshared edges. If its faces all wind the same way along
// it, that's the way it runs.
pub data Border { vertices: List<Size>, is_loop: Bool }

// An edge that has three or more faces. The lower vertex comes first.
pub data OversharedEdge { vertices: [Size; 2], faces: List<Size> }

// A connected piece whose faces can't all agree, such as a Möbius strip. None of them was flipped.
pub data OneSidedPiece { faces: List<Size> }

// Whether there's nothing to report, so that every edge has two faces, and they agree.
pub fn Report.is_clean(self) -> Bool {
  @borders.is_empty() and @overshared_edges.is_empty() and @one_sided_pieces.is_empty()
}

Report is Shown {
  fn text(self) -> Text {
    [
      @borders.size.with_noun("open border", "open borders"),
      @overshared_edges.size.with_noun("overshared edge", "overshared edges"),
      @one_sided_pieces.size.with_noun("one-sided piece", "one-sided pieces"),
    ].join(", ")
  }
}

pub fn report(edges: Edges, pieces: Pieces) -> Report {
  claim lists_open_edges(result.borders, edges.faces)
  claim lists_overshared_edges(result.overshared_edges, edges.faces)
  claim are_the_one_sided(result.one_sided_pieces, pieces)

  Report {
    borders: borders(edges),
    overshared_edges: overshared_edges(edges),
    one_sided_pieces: one_sided_pieces(pieces),
  }
}

// Returns the side that follows each of a border's vertices. It may run either way.
pub fn sides_along(border: Border, edges: Edges) -> List<Side> {
  path = border.vertices
  List.filled_by(path.size - Int(not border.is_loop), at => {
    edge = edges.between(path[at], path[(at + 1) % path.size]) else panic("a border has edges")
    edges.sides_of(edge)[0]
  })
}

// Reverses a border if all of its faces wind against it.
pub fn aligned(take border: Border, edges: Edges) -> Border {
  for at, side in sides_along(border, edges) {
    if side.from == border.vertices[at] { return border }
  }

  border.vertices.reverse()
  border
}

// Returns a report whose open edges are divided into these borders instead. It panics unless they
// have the same edges as the report's.
pub fn with_borders(take listed: Report, take others: List<Border>) -> Report {
  claim result == Report { ..old listed, borders: old others }
  claim have_edges(result.borders) and every a: Size {
    every b: Size {
      is_on_a_border(result.borders, a, b) == is_on_a_border((old listed).borders, a, b)
    }
  }

  if edges_of(others) != edges_of(listed.borders) { panic("the borders have the open edges") }
  Report { ..listed, borders: others }
}

// Returns each edge of the borders, in both directions.
fn edges_of(listed: [Border]) -> Set<(Size, Size)> {
  claim have_edges(listed) and every a: Size {
    every b: Size { result.has((a, b)) == is_on_a_border(listed, a, b) }
  }

  var found = Set<(Size, Size)>()
  for border in listed { add_edges(border, edit found) }

  found
}

fn add_edges(border: Border, edit found: Set<(Size, Size)>) {
  require border.vertices.size >= 2
  claim every a: Size {
    every b: Size {
      found.has((a, b)) == ((old found).has((a, b)) or border.has_edge(a, b))
    }
  }

  path = border.vertices
  for at in 1..path.size {
    invariant every a: Size {
      every b: Size {
        found.has((a, b))
          == ((old found).has((a, b))
            or any step in 0..at - 1 { is_pair(path[step], path[step + 1], a, b) })
      }
    }

    add_edge(path[at - 1], path[at], edit found)
  }

  if border.is_loop { add_edge(path[path.size - 1], path[0], edit found) }
}

fn add_edge(a: Size, b: Size, edit found: Set<(Size, Size)>) {
  found.add((a, b))
  found.add((b, a))
}

fn one_sided_pieces(pieces: Pieces) -> List<OneSidedPiece> {
  pieces.all
    .filter(piece => piece.kind is :one_sided)
    .map(piece => OneSidedPiece { faces: piece.faces })
}

fn overshared_edges(edges: Edges) -> List<OversharedEdge> {
  claim lists_overshared_edges(result, edges.faces)

  proof are_exact(edges)
  var found = List<OversharedEdge>()
  for edge in 0..edges.count() {
    invariant every listed in found { listed.is_true_of(edges.faces) }
    invariant every earlier in 0..edge {
      if edges.sides_of(earlier).size > 2 {
        any listed in found {
          (listed.vertices[0], listed.vertices[1]) == edges.ends(earlier)
        }
      }
    }

    sides = edges.sides_of(edge)
    if sides.size <= 2 { continue }
    faces = sides.map(side => side.face)
    found.push(OversharedEdge { vertices: [sides[0].low(), sides[0].high()], faces })
  }

  found
}

// Puts each open edge in exactly one border.
fn borders(edges: Edges) -> List<Border> {
  claim lists_open_edges(result, edges.faces)

  var open = OpenSides(edges), found = List<Border>()
  spec all = open.sides
  starts = open.ends.keys()

  // A walk from an odd vertex stops at another. Once those are gone, only loops are left.
  for start in starts {
    if open.count_at(start) % 2 == 1 { found += open.borders_from(start) }
  }

  for at, start in starts {
    invariant are_moved(all, open.sides, found)
      and every earlier in 0..at { none_leaves(open.sides, starts[earlier]) }

    while open.count_at(start) > 0 { found += open.borders_from(start) }
  }

  prove every side in open.sides { side is none }
  found
}

// The open sides at a vertex, as positions in OpenSides.sides.
type SidesAtVertex { leaving: List<Size> = [], arriving: List<Size> = [] }

// A side becomes none when it's put in a border.
type OpenSides { sides: List<Side?>, ends: Map<Size, SidesAtVertex> }
  claim every vertex, ends in @ends {
    (every id in ends.leaving {
      id < @sides.size and (@sides[id] is not some(side) or side.from == vertex)
    })
      and every id in ends.arriving {
        id < @sides.size and (@sides[id] is not some(side) or side.to == vertex)
      }
  }
  claim every id, slot in @sides {
    if slot is some(side) {
      @ends.get(side.from) is some(ends) and any other in ends.leaving { other == id }
    }
  }

fn OpenSides.new(edges: Edges) -> OpenSides {
  claim every a: Size {
    every b: Size {
      has_side_between(result.sides, a, b) == (faces_at(edges.faces, a, b).size == 1)
    }
  }

  proof are_exact(edges)
  var sides = List<Side?>(), ends = Map<Size, SidesAtVertex>()
  for edge in 0..edges.count() {
    invariant every slot in sides {
      slot is some(side) and faces_at(edges.faces, side.from, side.to).size == 1
    }

    invariant every earlier in 0..edge {
      if edges.sides_of(earlier).size == 1 {
        has_side_between(sides, edges.ends(earlier).0, edges.ends(earlier).1)
      }
    }

    [side] = edges.sides_of(edge) else continue
    ends.get_or_insert(side.from, SidesAtVertex {}).leaving.push(sides.size)
    ends.get_or_insert(side.to, SidesAtVertex {}).arriving.push(sides.size)
    sides.push(side)
  }

  OpenSides { sides, ends }
}

fn OpenSides.count_at(self, vertex: Size) -> Size {
  claim if result == 0 { none_leaves(@sides, vertex) }

  ends = @ends.get(vertex) else panic("the vertex is on an open side")
  (ends.leaving + ends.arriving).count(id => @sides[id] is not none)
}

// Removes a side at the vertex, and prefers one that leaves it, so as to follow the winding.
fn OpenSides.remove_at(edit self, vertex: Size) -> Side? {
  claim if result is some(side) {
    (side.from == vertex or side.to == vertex) and any id, slot in old @sides {
      slot == side and @sides == (old @sides).with_item_at(id, none)
    }
  } else {
    @sides == old @sides
  }

  edit ends = @ends.get(vertex) else panic("the vertex is on an open side")
  while (ends.leaving.pop() else ends.arriving.pop()) is some(id) {
    if @sides[id].take() is some(side) { return side }
  }

  none
}

// Walks along open sides until none is left to take, and returns the borders that they make.
fn OpenSides.borders_from(edit self, start: Size) -> List<Border> {
  claim are_moved(old @sides, @sides, result)

  (walk, is_forward) = @walk_from(start)
  borders_along(walk, is_forward)
}

// Returns the vertices that the walk visits, and whether each step went the way that its side does.
fn OpenSides.walk_from(edit self, start: Size) -> (List<Size>, List<Bool>) {
  claim result.0.size > 0 and are_walked(old @sides, @sides, result.0)

  var walk: List<Size> = [start], is_forward = List<Bool>(), at = start
  while @remove_at(at) is some(side) {
    invariant walk.last() == at and are_walked(old @sides, @sides, walk)

    is_forward.push(side.from == at)
    at = if side.from == at { side.to } else { side.from }
    walk.push(at)
  }

  (walk, is_forward)
}

// Divides a walk into borders. `is_forward` says whether each step goes the way that its side does.
pub fn borders_along(walk: [Size], is_forward: [Bool]) -> List<Border> {
  claim have_edges(result)
  claim every a: Size {
    every b: Size { is_on_a_border(result, a, b) == has_step(walk, a, b) }
  }

  walks.untangle(walk).map(steps => border_of(steps, walk, is_forward))
}

fn border_of(steps: [Size], walk: [Size], is_forward: [Bool]) -> Border {
  proved require steps.size > 0 and walks.is_strand(steps, walk, walk.size - 1)
  claim result.has_an_edge()
  claim every a: Size {
    every b: Size {
      result.has_edge(a, b) == any step in steps { is_pair(walk[step], walk[step + 1], a, b) }
    }
  }

  last = steps[steps.size - 1]
  var vertices = steps.map(step => walk[step])
  is_loop = walk[last + 1] == vertices[0]
  if not is_loop { vertices.push(walk[last + 1]) }
  if not is_forward[last] { vertices.reverse() }
  Border { vertices, is_loop }
}

// Whether the list is true for some contacts that have both ends on borders.
pub spec fn explains_clashes(listed: [OneSidedPiece], faces: [Face]) -> Bool {
  any contacts: Contacts {
    span_borders(contacts, faces) and lists_one_sided_pieces(listed, faces, contacts)
  }
}

// Whether faces clash only at contacts or within the listed pieces, and each of those is one whole
// piece that can't be oriented.
pub spec fn lists_one_sided_pieces(
  listed: [OneSidedPiece],
  faces: [Face],
  contacts: Contacts,
) -> Bool {
  (every piece in listed { piece.is_true_of(faces, contacts) }) and every a: Size {
    every b: Size {
      if do_clash(faces, a, b) and not is_contact(contacts, a, b) {
        any piece in listed { has_face(piece.faces, faces_at(faces, a, b)[0]) }
      }
    }
  }
}

pub spec fn OneSidedPiece.is_true_of(self, faces: [Face], contacts: Contacts) -> Bool {
  cannot_agree(@faces, faces, contacts)
    and is_connected(@faces, faces, contacts)
    and every a: Size {
      every b: Size {
        if joined_at(faces, contacts, a, b) is some((one, other)) {
          has_face(@faces, one) == has_face(@faces, other)
        }
      }
    }
}

pub spec fn are_the_one_sided(listed: [OneSidedPiece], pieces: Pieces) -> Bool {
  (every one in listed {
    any piece in pieces.all { piece.kind is :one_sided and piece.faces == one.faces }
  })
    and every piece in pieces.all {
      if piece.kind is :one_sided {
        any one in listed { piece.faces == one.faces }
      }
    }
}

// Whether the borders run along every edge that has just one face, and along no other.
pub spec fn lists_open_edges(borders: [Border], faces: [Face]) -> Bool {
  have_edges(borders) and every a: Size {
    every b: Size {
      is_on_a_border(borders, a, b) == (faces_at(faces, a, b).size == 1)
    }
  }
}

// Whether the list has every edge with more than two faces, and no other.
pub spec fn lists_overshared_edges(listed: [OversharedEdge], faces: [Face]) -> Bool {
  (every edge in listed { edge.is_true_of(faces) }) and every a: Size {
    every b: Size {
      if a < b and faces_at(faces, a, b).size > 2 {
        any edge in listed { edge.vertices == [a, b] }
      }
    }
  }
}

spec fn OversharedEdge.is_true_of(self, faces: [Face]) -> Bool {
  @vertices[0] < @vertices[1]
    and @faces.size > 2
    and @faces.map(face => Int(face)) == faces_at(faces, @vertices[0], @vertices[1])
}

spec fn have_edges(borders: [Border]) -> Bool {
  every border in borders { border.has_an_edge() }
}

spec fn is_on_a_border(borders: [Border], a: Size, b: Size) -> Bool {
  any border in borders { border.has_edge(a, b) }
}

spec fn Border.has_an_edge(self) -> Bool {
  @vertices.first() is some(first) and @has_edge(first, @vertices.get(1) else first)
}

spec fn Border.has_edge(self, a: Size, b: Size) -> Bool {
  has_step(@vertices, a, b)
    or (@is_loop
      and @vertices.size > 0
      and is_pair(@vertices[@vertices.size - 1], @vertices[0], a, b))
}

spec fn has_step(path: [Size], a: Size, b: Size) -> Bool {
  any step in 0..path.size - 1 { is_pair(path[step], path[step + 1], a, b) }
}

spec fn is_pair(from: Size, to: Size, a: Size, b: Size) -> Bool {
  (from == a and to == b) or (from == b and to == a)
}
