// A mended mesh, with what's needed to tell its holes from its other borders.

import ../reporting/defects { Border }
import ../space/geometry { Point }
import ../topology/edges { Edges }
import ../topology/facings { Facing, Facings }
import ../topology/groups
import ../topology/mesh { Mesh, are_distinct }
import ../topology/pieces { Contacts, Pieces }
import ../topology/sides { Side }
import ./contour { Contour, area_vector }
import ./flatness

// The faces of each piece agree, unless it's one-sided. `reach` is the welding distance.
pub data Surface {
  mesh: Mesh,
  edges: Edges,
  contacts: Contacts,
  pieces: Pieces,
  // The facings that no patch may set against each other.
  settled: Facings,
  reach: F64,
}

pub fn Surface.new(
  take mesh: Mesh,
  flipped: [Bool],
  take contacts: Contacts,
  reach: F64,
) -> Surface {
  proved require are_distinct(mesh.faces)

  edges = Edges(mesh.faces, mesh.vertices.size)
  pieces = Pieces(edges, mesh.faces.size, contacts)
  settled = settled_facings(mesh, flipped, edges, pieces)
  Surface { mesh, edges, contacts, pieces, settled, reach }
}

// Joins the fronts of the open pieces that touch along edges, if they all came in agreeing and
// aren't all fragments. A patch from one's front to another's back would turn a solid inside out.
fn settled_facings(mesh: Mesh, flipped: [Bool], edges: Edges, pieces: Pieces) -> Facings {
  proved require edges.faces == mesh.faces

  var facings = Facings()
  open = List<Size>.filled_by(pieces.all.size, id => id).filter(id => pieces.all[id].kind is :open)
  if open.size < 2 { return facings }

  group_of = groups.first_faces(edges, mesh.faces.size)
  has_interior = pieces.have_interiors(mesh, edges)
  for _, group in open.group_by(id => group_of[pieces.all[id].faces[0]]) {
    if group.any(id => has_interior[id])
        and not group.any(id => pieces.all[id].faces.any(face => flipped[face])) {
      facings.join(group.map(piece => Facing.front(piece)))
    }
  }

  facings
}

pub fn Surface.piece_of(self, side: Side) -> Size { @pieces.piece_of[side.face] }

// Returns the facing of a side's piece from which the side is seen to leave a vertex.
pub fn Surface.facing(self, side: Side, vertex: Size) -> Facing {
  Facing { piece: @piece_of(side), is_back: side.from != vertex }
}

// Returns the facings from which a border's sides are seen to run as it does.
pub fn Surface.facings_along(self, border: Border) -> List<Facing> {
  var found = Set<Facing>()
  for at, side in defects.sides_along(border, @edges) {
    found.add(@facing(side, border.vertices[at]))
  }

  found.keys()
}

pub fn Surface.is_one_sided(self, side: Side) -> Bool {
  @pieces.all[@piece_of(side)].kind is :one_sided
}

pub fn Surface.contour_of(self, border: Border) -> Contour {
  Contour(border.vertices, @mesh.vertices, @reach)
}

// Whether a loop is the outer rim of a flat sheet, which may be in several pieces.
pub fn Surface.is_flat_rim(self, border: Border, contour: Contour) -> Bool {
  if not contour.is_flat { return false }

  // A piece's open sides run counterclockwise around it, and clockwise around its holes.
  var points = List<Point>(), area_inside = 0.0
  for facing in @facings_along(border) {
    sign = if facing.is_back { -1.0 } else { 1.0 }
    for face in @pieces.all[facing.piece].faces {
      corners = @mesh.triangle(@mesh.faces[face]).map(corner => contour.place(corner))
      if not corners.all(corner => contour.is_near(corner)) { return false }
      area_inside += sign * area_vector(corners).z
      points += corners
    }
  }

  area_inside >= -contour.rounding and flatness.is_flat(points, contour.reach)
}
