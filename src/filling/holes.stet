// Patches a mesh's holes, and says why each other border stays open.

import math
import ../reporting/defects { Border }
import ../space/geometry { Point, distance }
import ../topology/facings { Facings }
import ../topology/mesh { Ends, Face, sorted_ends }
import ../topology/pieces { has_face }
import ./contour { Contour }
import ./patching
import ./rings
import ./surface { Surface }

// The loop of vertices around a hole, in either direction, and the faces that fill it.
pub data Patch { vertices: List<Size>, faces: List<Size> }

// Why a border wasn't filled. It's the first of these that applies.
pub type WhyOpen = not_a_loop | one_sided | too_long | flat_rim | ring_gap | no_patch

WhyOpen is Shown {
  fn text(self) -> Text {
    match self {
      :not_a_loop => "it isn't a loop"
      :one_sided => "it's on a one-sided piece"
      :too_long => "it's longer than the limit"
      :flat_rim => "it's the outer rim of a flat piece"
      :ring_gap => "it's an edge of a ring-shaped gap"
      :no_patch => "no allowed patch was found"
    }
  }
}

pub data Filling {
  // The patches' faces, which are numbered as if they followed the mesh's.
  faces: List<Face> = [],
  // The patch that each of those is in.
  sources: List<Size> = [],
  patches: List<Patch> = [],
  // The borders that are left, and the reason for each.
  borders: List<Border> = [],
  why_open: List<WhyOpen> = [],
}

pub fn fill(surface: Surface, borders: [Border], limit: F64) -> Filling {
  claim result.is_accounted(surface.mesh.faces.size)
  claim every patch in result.patches {
    is_within_limit(patch.vertices, surface.mesh.vertices, limit)
  }

  var filling = Filling {}, joins = Joins(surface)
  loops = borders.filter(border => border.is_loop)
  contours = loops.map(border => surface.contour_of(border))
  is_ring_edge = rings.find(contours, surface.mesh)
  for border in borders {
    if not border.is_loop { filling.leave(border, :not_a_loop) }
  }

  for id, border in loops {
    invariant filling.is_accounted(surface.mesh.faces.size)

    if why_open(border, contours[id], is_ring_edge[id], surface, limit) is some(reason) {
      filling.leave(border, reason)
    } else if joins.patch(border, contours[id], surface) is some(faces) {
      filling.add(border, faces, surface.mesh.faces.size)
    } else {
      filling.leave(border, :no_patch)
    }
  }

  filling
}

fn Filling.add(edit self, hole: Border, faces: [Face], patch_start: Size) {
  require faces.size == hole.vertices.size - 2
  proved require @is_accounted(patch_start) and every face in faces { is_on(face, hole.vertices) }
  claim @is_accounted(patch_start)
  claim @patches.size == old @patches.size + 1
    and (old @patches).is_prefix_of(@patches)
    and @patches[old @patches.size].vertices == hole.vertices

  ids = List<Size>.filled_by(faces.size, at => patch_start + @faces.size + at)
  @sources.grow_by(faces.size, @patches.size)
  @patches.push(Patch { vertices: hole.vertices, faces: ids })
  @faces.extend(faces)
}

fn Filling.leave(edit self, take border: Border, reason: WhyOpen) {
  @borders.push(border)
  @why_open.push(reason)
}

// Returns the first reason not to look for a loop's patch.
fn why_open(
  border: Border,
  contour: Contour,
  is_ring_edge: Bool,
  surface: Surface,
  limit: F64,
) -> WhyOpen? {
  claim if result is none {
    is_within_limit(border.vertices, surface.mesh.vertices, limit)
  }

  sides = defects.sides_along(border, surface.edges)
  if sides.any(side => surface.is_one_sided(side)) { return :one_sided }
  if not is_within_limit(border.vertices, surface.mesh.vertices, limit) { return :too_long }
  if surface.is_flat_rim(border, contour) { return :flat_rim }
  if is_ring_edge { return :ring_gap }
  none
}

// Whether the length around a loop is at most the limit, wherever the loop starts.
pub fn is_within_limit(ids: [Size], vertices: [Point], limit: F64) -> Bool {
  lengths =
    List.filled_by(ids.size, at => distance(vertices[ids[at]], vertices[ids[(at + 1) % ids.size]]))
  limit == F64.infinity() or math.exact_sum(lengths) <= limit
}

// What the patches so far have joined.
type Joins {
  // The ends of the contacts. A patch there would join solids that only touch, or leave no border
  // to show that their faces may disagree.
  barred: Set<Size>,
  // Their new edges.
  edges: Set<Ends> = Set(),
  facings: Facings,
}

fn Joins.new(surface: Surface) -> Joins {
  Joins {
    barred: Set.of(surface.contacts.keys().flat_map(((a, b)) => [a, b])),
    facings: surface.settled,
  }
}

// Returns faces for a hole that make no defect with the mesh or an earlier patch.
fn Joins.patch(edit self, hole: Border, contour: Contour, surface: Surface) -> List<Face>? {
  claim if result is some(found) {
    every face in found { is_on(face, hole.vertices) }
  }

  ids = hole.vertices
  if ids.any(id => @barred.has(id)) { return none }
  facings = surface.facings_along(hole)
  if not @facings.can_join(facings) { return none }
  parts = try patching.faces_for(contour, (a, b) => {
    not surface.edges.joins(ids[a], ids[b]) and not @edges.has(sorted_ends(ids[a], ids[b]))
  })

  @facings.join(facings)
  faces: List<Face> = parts.map(([a, b, c]) => [ids[a], ids[b], ids[c]])
  for [a, b, c] in faces {
    @edges.extend([sorted_ends(a, b), sorted_ends(b, c), sorted_ends(c, a)])
  }

  faces
}

pub spec fn is_on(face: Face, ids: [Size]) -> Bool {
  ids.has(face[0]) and ids.has(face[1]) and ids.has(face[2])
}

// Whether each patch lists just its own faces, which are on its loop, and each border has a reason.
pub spec fn Filling.is_accounted(self, patch_start: Int) -> Bool {
  @sources.size == @faces.size
    and @why_open.size == @borders.size
    and (every at, id in @sources {
      id < @patches.size
        and has_face(@patches[id].faces, patch_start + at)
        and is_on(@faces[at], @patches[id].vertices)
    })
    and every id, patch in @patches {
      patch.faces.size == patch.vertices.size - 2
        and every face in patch.faces { @sources.get(face - patch_start) == id }
    }
}
