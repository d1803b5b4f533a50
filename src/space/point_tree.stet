// A tree of bounding boxes, for finding the points near a point, an edge or a ray. Unlike a grid,
// it has no cell size, so it suits any welding distance and any mix of long and short edges.

import ./geometry { Bounds, Point }

const leaf_size = 16

pub data Entry { point: Point, id: Size }

// A node covers entries[start..end]. Nodes are stored in preorder, so a node's first child follows
// it, and `skip` leads past its last descendant.
type Node { bounds: Bounds, start: Size, end: Size, skip: Size }

pub type PointTree { pub readonly entries: List<Entry>, nodes: List<Node> }

// Every point has to be finite.
pub fn PointTree.new(take entries: List<Entry>) -> PointTree {
  claim is_permutation(result.entries, old entries)

  var nodes = List<Node>(), pending = List<(Size, Size)>()
  if not entries.is_empty() { pending.push((0, entries.size)) }
  while pending.pop() is some((start, end)) {
    bounds = bounds_of(entries[start..end])
    nodes.push(Node { bounds, start, end, skip: nodes.size + 1 })
    if end - start <= leaf_size or bounds.low == bounds.high { continue }
    middle = start + partition(edit entries[start..end], bounds)
    pending.push((middle, end))
    pending.push((start, middle))
  }

  for child in reverse 1..nodes.size {
    is_first_child = nodes[child].start == nodes[child - 1].start
    if is_first_child { nodes[child - 1].skip = nodes[nodes[child].skip].skip }
  }

  PointTree { entries, nodes }
}

// Takes a point of each box. A search of this tree visits every box that overlaps its region.
pub fn PointTree.of_boxes(points: [Point], boxes: [Bounds]) -> PointTree {
  var tree = PointTree(List.filled_by(boxes.size, id => Entry { point: points[id], id }))
  for edit node in tree.nodes {
    for entry in tree.entries[node.start..node.end] {
      node.bounds.include(boxes[entry.id].low)
      node.bounds.include(boxes[entry.id].high)
    }
  }

  tree
}

// Visits every entry in a region, and some that are outside it. `may_overlap` has to be true of any
// box that holds a point of the region.
pub fn PointTree.search(self, may_overlap: fn(Bounds) -> Bool, visit: fn(Entry)) {
  var at: Size = 0
  while @nodes.get(at) is some(node) {
    if not may_overlap(node.bounds) {
      at = node.skip
      continue
    }

    at += 1
    is_leaf = node.skip == at
    if is_leaf {
      for entry in @entries[node.start..node.end] { visit(entry) }
    }
  }
}

// Whether a search of the region would visit an entry that matches. It stops at the first.
pub fn PointTree.has(self, may_overlap: fn(Bounds) -> Bool, is_match: fn(Entry) -> Bool) -> Bool {
  var at: Size = 0
  while @nodes.get(at) is some(node) {
    if not may_overlap(node.bounds) {
      at = node.skip
      continue
    }

    at += 1
    if node.skip == at and @entries[node.start..node.end].any(is_match) { return true }
  }

  false
}

fn bounds_of(entries: [Entry]) -> Bounds {
  var bounds = Bounds.at(entries[0].point)
  for entry in entries { bounds.include(entry.point) }
  bounds
}

// Moves the entries in the lower half of the box's longest side to the front, and counts them.
fn partition(edit entries: [Entry], bounds: Bounds) -> Size {
  axis = (bounds.high - bounds.low).dominant_axis()

  // The center of two neighboring floats can round up, which would leave the upper half empty.
  center = bounds.center().component(axis)
  limit = if center < bounds.high.component(axis) { center } else { bounds.low.component(axis) }

  var count: Size = 0
  for at in 0..entries.size {
    is_lower = entries[at].point.component(axis) <= limit
    entries.swap(at, count)
    count += Int(is_lower)
  }

  count
}
