// Shortens a long hole by cutting off its corners, one face at a time. Such a face is an ear.

import ../space/geometry { Bounds, Point, Triangle }
import ../space/point_tree { Entry, PointTree }
import ../topology/mesh { Face }
import ./contour { Contour }

// How an ear looks in the contour's view, from best to worst. A thin one is no thicker than the
// welding distance, or leaves a strip that isn't. A folded one isn't wholly inside the hole.
type Grade = sound | thin | folded

// `width` is the length of the edge that the ear adds.
type Ear { face: Face, grade: Grade, width: F64 }

// What's left of a hole.
type Uncut {
  // The corners before and after each one that hasn't been cut off.
  neighbors: List<(Size, Size)?>,
  // All the corners, as the view shows them.
  tree: PointTree,
  // An ear stays here after a neighbor is cut off, and is skipped when it comes up.
  ears: Heap<Ear> = Heap(),
}

// Cuts off the best ear until only `goal` corners are left. Returns the faces and those corners, or
// none if it runs out of ears.
pub fn cut(
  contour: Contour,
  goal: Size,
  may_join: fn(Size, Size) -> Bool,
) -> (List<Face>, List<Size>)? {
  count = contour.points.size
  corners = List<Size>.filled_by(count, at => at)
  var faces = List<Face>()
  if count <= goal { return (faces, corners) }

  var uncut = Uncut {
    neighbors: List<(Size, Size)?>.filled_by(
      count,
      at => ((at + count - 1) % count, (at + 1) % count),
    ),
    tree: PointTree(corners.map(id => Entry { point: in_view(id, contour), id })),
  }

  for corner in corners { uncut.offer(corner, contour, may_join) }
  while count - faces.size > goal {
    [a, b, c] = (try uncut.ears.pop(is_better)).face
    if uncut.neighbors[b] != (a, c) { continue }
    faces.push([a, b, c])
    uncut.neighbors[a] = (uncut.around(a).0, c)
    uncut.neighbors[b] = none
    uncut.neighbors[c] = (a, uncut.around(c).1)
    for corner in [a, c] { uncut.offer(corner, contour, may_join) }
  }

  (faces, corners.filter(corner => uncut.neighbors[corner] is not none))
}

fn is_better(one: Ear, other: Ear) -> Bool {
  (Int(one.grade), one.width) < (Int(other.grade), other.width)
}

fn Uncut.around(self, corner: Size) -> (Size, Size) {
  @neighbors[corner] else panic("the corner hasn't been cut off")
}

// Queues the ear at a corner, if it's allowed.
fn Uncut.offer(edit self, corner: Size, contour: Contour, may_join: fn(Size, Size) -> Bool) {
  (before, after) = @around(corner)
  face = [before, corner, after]
  if contour.measure(face) is none or not may_join(before, after) { return }
  grade = @grade(face, contour)
  if grade is :folded and contour.is_flat { return }
  width = (contour.points[after] - contour.points[before]).length()
  @ears.push(Ear { face, grade, width }, is_better)
}

fn Uncut.grade(self, face: Face, contour: Contour) -> Grade {
  (a, b, c) = (in_view(face[0], contour), in_view(face[1], contour), in_view(face[2], contour))
  height = (b - a).cross(c - a).z / geometry.longest_side([a, b, c])
  if not (height > contour.rounding) or @is_blocked(face, [a, b, c], contour.rounding, contour) {
    :folded
  } else if height <= contour.reach or @is_blocked(face, [a, b, c], contour.reach, contour) {
    :thin
  } else {
    :sound
  }
}

// Whether another corner is in an ear, or within `margin` beyond its new edge.
fn Uncut.is_blocked(self, face: Face, ear: Triangle, margin: F64, contour: Contour) -> Bool {
  @tree.has(
    box => may_overlap(box, ear, margin, contour.rounding),
    entry => @neighbors[entry.id] is not none
      and not face.has(entry.id)
      and may_overlap(Bounds.at(entry.point), ear, margin, contour.rounding),
  )
}

fn may_overlap(box: Bounds, ear: Triangle, margin: F64, rounding: F64) -> Bool {
  [a, b, c] = ear
  box.is_near(Bounds.around(ear), margin)
    and reaches_left(box, a, b, rounding)
    and reaches_left(box, b, c, rounding)
    and reaches_left(box, c, a, margin)
}

// Whether some of a box is to the left of a line, or within `margin` of it.
fn reaches_left(box: Bounds, from: Point, to: Point, margin: F64) -> Bool {
  left = Point { x: from.y - to.y, y: to.x - from.x, z: 0.0 }
  (box.center() - from).dot(left) + box.half_size().dot(left.abs()) >= -margin * left.length()
}

fn in_view(corner: Size, contour: Contour) -> Point { Point { ..contour.points[corner], z: 0.0 } }
