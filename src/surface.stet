// A mended mesh, with what's needed to tell its holes from its other borders.

import ./contour { Contour, area_of }
import ./defects { Border }
import ./edges { Edges }
import ./flatness
import ./geometry { Point }
import ./mesh { Mesh, are_distinct }
import ./pieces { Pieces }
import ./sides { Side }

// The faces of each piece agree, unless it's one-sided. `reach` is the welding distance.
pub data Surface { mesh: Mesh, edges: Edges, pieces: Pieces, reach: F64 }

pub fn Surface.new(take mesh: Mesh, reach: F64) -> Surface {
  proved require are_distinct(mesh.faces)

  edges = Edges(mesh.faces, mesh.vertices.size)
  pieces = Pieces(edges, mesh.faces.size)
  Surface { mesh, edges, pieces, reach }
}

pub fn Surface.piece_of(self, side: Side) -> Size { @pieces.piece_of[side.face] }

pub fn Surface.is_one_sided(self, side: Side) -> Bool {
  @pieces.all[@piece_of(side)].kind is :one_sided
}

pub fn Surface.contour_of(self, border: Border) -> Contour {
  Contour(border.vertices, @mesh.vertices, @reach)
}

// Whether a loop is the outer rim of a flat sheet, which may be in several pieces.
pub fn Surface.is_flat_rim(self, border: Border, contour: Contour) -> Bool {
  if not contour.is_flat { return false }

  // A piece's open sides run counterclockwise around it, and clockwise around its holes.
  var turns = Map<Size, F64>()
  for at, side in defects.sides_along(border, @edges) {
    turns[@piece_of(side)] = if side.from == border.vertices[at] { 1.0 } else { -1.0 }
  }

  var points = List<Point>(), area_inside = 0.0
  for piece, turn in turns {
    for face in @pieces.all[piece].faces {
      corners = @mesh.triangle(@mesh.faces[face]).map(corner => contour.place(corner))
      if not corners.all(corner => contour.is_near(corner)) { return false }
      area_inside += turn * area_of(corners).z
      points += corners
    }
  }

  area_inside >= -contour.rounding and flatness.is_flat(points, contour.reach)
}
