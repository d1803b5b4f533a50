// Checks that putting pieces inside each other doesn't make repair much slower. Each model is
// compared with the same pieces side by side, so the machine's speed doesn't matter.

import math { tau }
import mend { Point, Triangle, point }
import random
import ./timing

type Solid = List<Triangle>

// Its base is a fan, so all its faces are long and thin if it has many sides.
fn cone(center: Point, size: F64, sides: Int) -> Solid {
  rim = List.filled_by(sides, i => {
    angle = tau * F64(i) / F64(sides)
    center + point(angle.cos(), angle.sin(), -0.5) * size
  })

  top = center + point(0.0, 0.0, size)
  var triangles = Solid.filled_by(sides, i => [rim[i], rim[(i + 1) % sides], top])
  for i in 2..sides { triangles.push([rim[0], rim[i], rim[i - 1]]) }
  triangles
}

fn bubbly_cone() -> List<Solid> {
  var rng = random.new(1)
  bubbles = List.filled_by(20_000, _ => {
    cone((point(rng.float(), rng.float(), rng.float()) - 0.5) * 0.6, 1e-4, 3)
  })

  [cone(point(0.0, 0.0, 0.0), 1.0, 40_000)] + bubbles
}

fn hollow_cone() -> List<Solid> {
  [1.0, 0.5].map(size => cone(point(0.0, 0.0, 0.0), size, 20_000))
}

// The innermost layer comes first.
fn onion() -> List<Solid> {
  List.filled_by(2000, layer => cone(point(0.0, 0.0, 0.0), F64(layer + 1) / 2000.0, 6))
}

fn side_by_side(take solids: List<Solid>) -> List<Solid> {
  for id in 0..solids.size {
    for edit triangle in solids[id] {
      for edit corner in triangle { corner.y += 3.0 * F64(id) }
    }
  }

  solids
}

fn is_quick_when_nested(name: Str, solids: [Solid]) -> Bool {
  nested = solids.flat_map(solid => solid)
  apart = side_by_side(copy solids).flat_map(solid => solid)
  timing.is_quick(name, nested, apart, 0.0, max_ratio: 20.0, check: (_, _) => {})
}

fn main() -> u8 {
  results = [
    is_quick_when_nested("bubbles", bubbly_cone()),
    is_quick_when_nested("layers, inner first", onion()),
    is_quick_when_nested("layers, outer first", onion().reversed()),
    is_quick_when_nested("hollow cone", hollow_cone()),
  ]
  if results.has(false) { 1 } else { 0 }
}
