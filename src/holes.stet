// Patches a mesh's holes, and says why each other border stays open.

import math
import ./contour { Contour }
import ./defects { Border }
import ./facings { Facings }
import ./geometry { Point, distance }
import ./mesh { Face }
import ./patching
import ./rings
import ./surface { Surface }

// The loop of vertices around a hole, in either direction, and the faces that fill it.
pub data Patch { vertices: List<Size>, faces: List<Size> }

// Why a border wasn't filled. It's the first of these that applies.
pub type WhyOpen = not_a_loop | one_sided | too_long | flat_rim | ring_gap | no_patch

WhyOpen is Shown {
  fn text(self) -> Text {
    match self {
      :not_a_loop => "it isn't a loop"
      :one_sided => "it's on a one-sided piece"
      :too_long => "it's longer than the limit"
      :flat_rim => "it's the outer rim of a flat piece"
      :ring_gap => "it's an edge of a ring-shaped gap"
      :no_patch => "no allowed patch was found"
    }
  }
}

pub data Filling {
  // The patches' faces, which are numbered as if they followed the mesh's.
  faces: List<Face> = [],
  patches: List<Patch> = [],
  // The borders that are left, and the reason for each.
  borders: List<Border> = [],
  why_open: List<WhyOpen> = [],
}

pub fn fill(surface: Surface, borders: [Border], limit: F64) -> Filling {
  var filling = Filling {}, joins = Joins {}
  loops = borders.filter(border => border.is_loop)
  contours = loops.map(border => surface.contour_of(border))
  is_ring_edge = rings.find(contours, surface.mesh)
  for border in borders {
    if not border.is_loop { filling.leave(border, :not_a_loop) }
  }

  for id, border in loops {
    if why_open(border, contours[id], is_ring_edge[id], surface, limit) is some(reason) {
      filling.leave(border, reason)
    } else if joins.patch(border, contours[id], surface) is some(faces) {
      filling.add(border, faces, surface.mesh.faces.size)
    } else {
      filling.leave(border, :no_patch)
    }
  }

  filling
}

fn Filling.add(edit self, hole: Border, faces: [Face], patch_start: Size) {
  ids = List<Size>.filled_by(faces.size, at => patch_start + @faces.size + at)
  @patches.push(Patch { vertices: hole.vertices, faces: ids })
  @faces.extend(faces)
}

fn Filling.leave(edit self, take border: Border, reason: WhyOpen) {
  @borders.push(border)
  @why_open.push(reason)
}

// Returns the first reason not to look for a loop's patch.
fn why_open(
  border: Border,
  contour: Contour,
  is_ring_edge: Bool,
  surface: Surface,
  limit: F64,
) -> WhyOpen? {
  sides = defects.sides_along(border, surface.edges)
  if sides.any(side => surface.is_one_sided(side)) { return :one_sided }
  if not is_within_limit(border.vertices, surface.mesh.vertices, limit) { return :too_long }
  if surface.is_flat_rim(border, contour) { return :flat_rim }
  if is_ring_edge { return :ring_gap }
  none
}

// Whether the length around a loop is at most the limit, wherever the loop starts.
pub fn is_within_limit(ids: [Size], vertices: [Point], limit: F64) -> Bool {
  lengths =
    List.filled_by(ids.size, at => distance(vertices[ids[at]], vertices[ids[(at + 1) % ids.size]]))
  limit == F64.infinity() or math.exact_sum(lengths) <= limit
}

// What the patches so far have joined.
type Joins {
  // Their new edges, with the lower vertex first.
  edges: Set<(Size, Size)> = Set(),
  facings: Facings = Facings(),
}

// Returns faces for a hole that make no defect with the mesh or an earlier patch.
fn Joins.patch(edit self, hole: Border, contour: Contour, surface: Surface) -> List<Face>? {
  ids = hole.vertices
  facings = surface.facings_along(hole)
  if not @facings.can_join(facings) { return none }
  parts = try patching.faces_for(contour, (a, b) => {
    not surface.edges.joins(ids[a], ids[b]) and not @edges.has(ends(ids[a], ids[b]))
  })

  @facings.join(facings)
  faces: List<Face> = parts.map(([a, b, c]) => [ids[a], ids[b], ids[c]])
  for [a, b, c] in faces { @edges.extend([ends(a, b), ends(b, c), ends(c, a)]) }
  faces
}

fn ends(a: Size, b: Size) -> (Size, Size) { (min(a, b), max(a, b)) }
