// Why the parts tile the outline: each cut is walked once in each direction, so it cancels out.

part of subdivide

// Whether three chains join end to end, and go once round the outline.
spec fn is_ring(ab: [Size], bc: [Size], ca: [Size]) -> Bool {
  is_arc(ab)
    and is_arc(bc)
    and is_arc(ca)
    and is_cyclic(ab[0], bc[0], ca[0])
    and ab.last() == bc[0]
    and bc.last() == ca[0]
    and ca.last() == ab[0]
}

spec fn is_arc(chain: [Size]) -> Bool {
  chain.size >= 2 and every k in 0..chain.size {
    every j in 1..k { is_cyclic(chain[0], chain[j], chain[k]) }
  }
}

// Whether the parts that were added tile a ring.
spec fn is_filled(
  ab: [Size],
  bc: [Size],
  ca: [Size],
  outline: [Size],
  before: [Face],
  after: [Face],
) -> Bool {
  (all_follow(after, outline) or not all_follow(before, outline)) and every edge: Pair {
    flow_round(after, edge) == flow_round(before, edge) + flow_of_ring(ab, bc, ca, outline, edge)
  }
}

spec fn flow_of_ring(ab: [Size], bc: [Size], ca: [Size], outline: [Size], edge: Pair) -> Int {
  flow_of_chain(ab, outline, edge)
    + flow_of_chain(bc, outline, edge)
    + flow_of_chain(ca, outline, edge)
}

spec fn flow_of_chain(chain: [Size], outline: [Size], edge: Pair) -> Int {
  if chain.size < 2 { return 0 }
  flow_of_chain(chain[..chain.size - 1], outline, edge)
    + flow(outline.get(chain[chain.size - 2]), outline.get(chain[chain.size - 1]), edge)
}

proof fn halves_add_up(chain: [Size], middle: Int, outline: [Size], edge: Pair) {
  require 0 <= middle < chain.size
  claim flow_of_chain(chain, outline, edge)
    == flow_of_chain(chain[..middle + 1], outline, edge)
      + flow_of_chain(chain[middle..], outline, edge)

  if middle < chain.size - 1 {
    halves_add_up(chain[..chain.size - 1], middle, outline, edge)
  }
}

proof fn ring_has_its_steps_flow(steps: [Size], outline: [Size], edge: Pair) {
  require walks.is_strand(steps, outline, outline.size - 1), walks.is_loop(steps, outline)
  claim flow_of_chain(steps + [steps[0]], outline, edge) == flow_of_steps(steps, outline, edge)

  prove every count in 0..steps.size {
    flow_of_chain(steps[..count + 1], outline, edge) == flow_of_steps(steps[..count], outline, edge)
  }

  prove flow_of_chain(steps, outline, edge) == flow_of_steps(steps[..steps.size - 1], outline, edge)
}
