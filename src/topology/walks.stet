// Takes apart a walk that visits some vertices more than once.

// Step i goes from walk[i] to walk[i + 1]. Returns the steps, divided into loops that visit no
// vertex twice. If the walk doesn't end where it began, the last list is a path between its ends.
pub fn untangle(walk: [Size]) -> List<List<Size>> {
  require walk.size > 0
  claim every strand in result { strand.size > 0 and is_strand(strand, walk, walk.size - 1) }
  claim every step in 0..walk.size - 1 { is_in_a_strand(step, result) }
  claim if walk.last() == walk.first() {
    every strand in result { is_loop(strand, walk) }
  }

  claim every edge: Pair {
    flow_of_strands(result, walk, edge) == flow_along(walk, edge)
  }

  var strands = List<List<Size>>(), path = List<Size>(), depths = Map<Size, Size>()
  for step in 0..walk.size - 1 {
    invariant every strand in strands { strand.size > 0 and is_strand(strand, walk, walk.size - 1) }
    invariant is_strand(path, walk, step)
      and (path.last() is not some(last) or walk[last + 1] == walk[step])
    invariant every vertex, depth in depths { depth < path.size and walk[path[depth]] == vertex }
    invariant every earlier in 0..step {
      is_in_a_strand(earlier, strands) or any other in path { other == earlier }
    }

    invariant (every strand in strands { is_loop(strand, walk) })
      and walk[path.first() else step] == walk[0]
    invariant every edge: Pair {
      flow_of_strands(strands, walk, edge) + flow_of_steps(path, walk, edge)
        == flow_along(walk[..step + 1], edge)
    }

    depths[walk[step]] = path.size
    path.push(step)
    depth = depths.get(walk[step + 1]) else continue
    closed = path.split_off(depth)
    for at, earlier in closed {
      invariant every vertex, other in depths {
        if other < depth {
          walk[path[other]] == vertex
        } else {
          at <= other - depth < closed.size and walk[closed[other - depth]] == vertex
        }
      }

      _ = depths.swap_remove(walk[earlier])
    }

    strands.push(closed)
  }

  if not path.is_empty() { strands.push(path) }
  strands
}

// Whether these are some of the walk's first `count` steps, in order, and each starts where the one
// before it ends.
pub spec fn is_strand(steps: [Size], walk: [Size], count: Int) -> Bool {
  count < walk.size
    and (every j, step in steps {
      step < count and every i in 0..j { steps[i] < step }
    })
    and every at in 1..steps.size { walk[steps[at - 1] + 1] == walk[steps[at]] }
}

pub spec fn is_in_a_strand(step: Int, strands: [List<Size>]) -> Bool {
  any strand in strands {
    any other in strand { other == step }
  }
}

pub spec fn is_loop(steps: [Size], walk: [Size]) -> Bool {
  steps.size > 0 and walk.get(steps[steps.size - 1] + 1) == walk.get(steps[0])
}

// An edge that has a direction, from one vertex to another.
pub type Pair = (Size, Size)

// A step counts as 1 if it goes along an edge, and as -1 if it goes back along it.
pub spec fn flow(from: Size?, to: Size?, edge: Pair) -> Int {
  Int(from == edge.0 and to == edge.1) - Int(from == edge.1 and to == edge.0)
}

// How many more times a walk goes along an edge than back along it.
pub spec fn flow_along(walk: [Size], edge: Pair) -> Int {
  if walk.size < 2 { return 0 }
  flow_along(walk[..walk.size - 1], edge) + flow(walk[walk.size - 2], walk[walk.size - 1], edge)
}

pub spec fn flow_of_steps(steps: [Size], walk: [Size], edge: Pair) -> Int {
  steps.sum(step => flow(walk.get(step), walk.get(step + 1), edge))
}

pub spec fn flow_of_strands(strands: [List<Size>], walk: [Size], edge: Pair) -> Int {
  strands.sum(steps => flow_of_steps(steps, walk, edge))
}

expect untangle([7]).is_empty()
expect untangle([7, 8, 9, 7]) == [[0, 1, 2]]
expect untangle([7, 8, 5, 8, 9, 7]) == [[1, 2], [0, 3, 4]]
expect untangle([7, 8, 5, 6, 8, 5]) == [[1, 2, 3], [0, 4]]
