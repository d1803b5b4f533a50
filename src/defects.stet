// Lists the defects that remain in a mesh.

import ./edges { Edges }
import ./sides { Side }
import ./pieces { Pieces }
import ./walks

pub data Report {
  borders: List<Border>,
  overshared_edges: List<OversharedEdge>,
  one_sided_pieces: List<OneSidedPiece>,
}

// A run of edges that have only one face. A loop also has an edge from its last vertex to its
// first, and any other border ends at overshared edges. If its faces all wind the same way along
// it, that's the way it runs.
pub data Border { vertices: List<Size>, is_loop: Bool }

// An edge that has three or more faces. The lower vertex comes first.
pub data OversharedEdge { vertices: [Size; 2], faces: List<Size> }

// A connected piece whose faces can't all agree, such as a Möbius strip. None of them was flipped.
pub data OneSidedPiece { faces: List<Size> }

// Whether there's nothing to report, so that every edge has two faces, and they agree.
pub fn Report.is_clean(self) -> Bool {
  @borders.is_empty() and @overshared_edges.is_empty() and @one_sided_pieces.is_empty()
}

Report is Shown {
  fn text(self) -> Text {
    [
      @borders.size.with_noun("open border", "open borders"),
      @overshared_edges.size.with_noun("overshared edge", "overshared edges"),
      @one_sided_pieces.size.with_noun("one-sided piece", "one-sided pieces"),
    ].join(", ")
  }
}

pub fn report(edges: Edges, pieces: Pieces) -> Report {
  Report {
    borders: borders(edges),
    overshared_edges: overshared_edges(edges),
    one_sided_pieces: one_sided_pieces(pieces),
  }
}

fn one_sided_pieces(pieces: Pieces) -> List<OneSidedPiece> {
  pieces.all
    .filter(piece => piece.kind is :one_sided)
    .map(piece => OneSidedPiece { faces: piece.faces })
}

fn overshared_edges(edges: Edges) -> List<OversharedEdge> {
  var found = List<OversharedEdge>()
  for edge in 0..edges.count() {
    sides = edges.sides_of(edge)
    if sides.size <= 2 { continue }
    faces = sides.map(side => side.face)
    found.push(OversharedEdge { vertices: [sides[0].low(), sides[0].high()], faces })
  }

  found
}

// Puts each open edge in exactly one border.
fn borders(edges: Edges) -> List<Border> {
  var open = OpenSides(edges), found = List<Border>()
  starts = open.ends.keys()

  // A walk from an odd vertex stops at another. Once those are gone, only loops are left.
  for start in starts {
    if open.count_at(start) % 2 == 1 { found += open.borders_from(start) }
  }

  for start in starts { found += open.borders_from(start) }
  found
}

// The open sides at a vertex, as positions in OpenSides.sides.
type Ends { leaving: List<Size> = [], arriving: List<Size> = [] }

// A side becomes none when it's put in a border.
type OpenSides { sides: List<Side?>, ends: Map<Size, Ends> }

fn OpenSides.new(edges: Edges) -> OpenSides {
  var sides = List<Side?>(), ends = Map<Size, Ends>()
  for edge in 0..edges.count() {
    [side] = edges.sides_of(edge) else continue
    ends.get_or_insert(side.from, Ends {}).leaving.push(sides.size)
    ends.get_or_insert(side.to, Ends {}).arriving.push(sides.size)
    sides.push(side)
  }

  OpenSides { sides, ends }
}

fn OpenSides.count_at(self, vertex: Size) -> Size {
  ends = @ends.get(vertex) else panic("the vertex is on an open side")
  (ends.leaving + ends.arriving).count(id => @sides[id] is not none)
}

// Removes a side at the vertex, and prefers one that leaves it, so as to follow the winding.
fn OpenSides.remove_at(edit self, vertex: Size) -> Side? {
  edit ends = @ends.get(vertex) else panic("the vertex is on an open side")
  while (ends.leaving.pop() else ends.arriving.pop()) is some(id) {
    if @sides[id].take() is some(side) { return side }
  }

  none
}

// Walks along open sides until none is left to take, and returns the borders that they make.
fn OpenSides.borders_from(edit self, start: Size) -> List<Border> {
  var walk: List<Size> = [start], is_forward = List<Bool>(), at = start
  while @remove_at(at) is some(side) {
    is_forward.push(side.from == at)
    at = if side.from == at { side.to } else { side.from }
    walk.push(at)
  }

  walks.untangle(walk).map(steps => {
    last = steps[steps.size - 1]
    var vertices = steps.map(step => walk[step])
    is_loop = walk[last + 1] == vertices[0]
    if not is_loop { vertices.push(walk[last + 1]) }
    if not is_forward[last] { vertices.reverse() }
    Border { vertices, is_loop }
  })
}
