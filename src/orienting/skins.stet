// Finds the skins, which are the surfaces that enclose something. A closed piece is one. Open
// pieces can make one together, as where other solids touch it all round a loop, or share one of
// its walls.
//
// Round an edge, each face looks at the next across one region of space. Following that from edge
// to edge gathers the fronts and backs that bound each region.

import graph { UnionFind }
import math { tau }
import ../space/geometry { Bounds }
import ../space/segment { Segment }
import ../topology/edges { Edges }
import ../topology/facings { Facing }
import ../topology/mesh { Mesh, bounds_of }
import ../topology/pieces { Pieces }
import ../topology/sides { Side }

// Each edge has an even number of a skin's faces.
pub data Skin { faces: List<Size>, bounds: Bounds, makeup: Makeup }

pub type Makeup = closed_piece(Size) | open_pieces

// Each face is taken to lean back by this angle, so that two copies of a common wall face each
// other at every edge, however they're rounded.
const lean = F64(0.5).to_radians()

// A face on an edge. `ahead` is the facing of its piece that looks toward larger angles.
type AngledFace { angle: F64, ahead: Facing }

// `is_reversed` says which faces wind against most of their piece's area.
pub fn find(mesh: Mesh, edges: Edges, pieces: Pieces, is_reversed: [Bool]) -> List<Skin> {
  var found = List<Skin>()
  for id, piece in pieces.all {
    if piece.kind is :closed { found.push(Skin(piece.faces, :closed_piece(id), mesh)) }
  }

  for faces in take assemble_open_pieces(mesh, edges, pieces, is_reversed) {
    found.push(Skin(faces, :open_pieces, mesh))
  }

  found
}

fn Skin.new(take faces: List<Size>, makeup: Makeup, mesh: Mesh) -> Skin {
  Skin { bounds: bounds_of(faces, mesh), faces, makeup }
}

// Returns the faces of each skin that open pieces make.
fn assemble_open_pieces(
  mesh: Mesh,
  edges: Edges,
  pieces: Pieces,
  is_reversed: [Bool],
) -> List<List<Size>> {
  joints = joints_of(edges, pieces)
  is_held = held_all_round(joints, pieces)
  var regions = UnionFind()
  for joint in joints {
    held = joint.filter(side => is_held[pieces.piece_of[side.face]])
    faces = faces_in_order(held, mesh, pieces, is_reversed)
    for at, face in faces {
      next = faces[(at + 1) % faces.size]
      _ = regions.union(face.ahead.number(), next.ahead.opposite().number())
    }
  }

  // A piece with the same region on both sides is part of no skin.
  var skins = Map<Size, List<Size>>()
  for id, piece in pieces.all {
    front = regions.find(Facing.front(id).number())
    back = regions.find(Facing.back(id).number())
    if not is_held[id] or front == back { continue }
    for region in [front, back] { skins.get_or_insert(region, []).extend(piece.faces) }
  }

  skins.values()
}

// Returns the sides of each joint, which is an edge where a piece may end.
fn joints_of(edges: Edges, pieces: Pieces) -> List<[Side]> {
  var joints = List<[Side]>()
  for edge in 0..edges.count() {
    sides = edges.sides_of(edge)
    is_within = sides is [one, other] and pieces.piece_of[one.face] == pieces.piece_of[other.face]
    if not is_within { joints.push(sides) }
  }

  joints
}

// Peels off each piece that has an open edge, or gets one as others go, and returns which of the
// open pieces are left. So a damaged solid has no effect on a skin, even if it lies flat on it.
fn held_all_round(joints: [[Side]], pieces: Pieces) -> List<Bool> {
  var is_held = pieces.all.map(piece => piece.kind is :open)
  var counts = List.filled(joints.size, 0)
  var joints_by_piece = List<List<Size>>.filled(is_held.size, [])
  for id, joint in joints {
    for side in joint {
      if not is_held[pieces.piece_of[side.face]] { continue }
      joints_by_piece[pieces.piece_of[side.face]].push(id)
      counts[id] += 1
    }
  }

  var loose = List<Size>.filled_by(joints.size, id => id).filter(id => counts[id] == 1)
  while loose.pop() is some(id) {
    last = joints[id].first_where(side => is_held[pieces.piece_of[side.face]]) else continue
    is_held[pieces.piece_of[last.face]] = false
    for other in joints_by_piece[pieces.piece_of[last.face]] {
      counts[other] -= 1
      if counts[other] == 1 { loose.push(other) }
    }
  }

  is_held
}

fn faces_in_order(
  sides: [Side],
  mesh: Mesh,
  pieces: Pieces,
  is_reversed: [Bool],
) -> List<AngledFace> {
  first = sides.first() else return []
  line = Segment(mesh.vertices[first.low()], mesh.vertices[first.high()])
  faces = sides.map(side => {
    is_front_ahead = (side.from < side.to) != is_reversed[side.face]
    angle = line.turn(first.far_corner(mesh), side.far_corner(mesh))
      + if is_front_ahead { -lean } else { lean }
    AngledFace {
      angle: angle - tau * (angle / tau).floor(),
      ahead: Facing { piece: pieces.piece_of[side.face], is_back: not is_front_ahead },
    }
  })

  faces.sorted_by(face => face.angle)
}
