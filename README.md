# mend
Mends triangle soup, such as an exported model whose corners almost match. It welds the triangles into an indexed mesh, drops collapsed and duplicate faces, closes cracks at T-junctions, makes faces agree on their outward side and lists the defects that remain.

Add it to your project with `stet add PATH/TO/THIS/FOLDER local/mend`.

```stet
import local/mend { point }

fn main() {
  triangles = [
    [point(0.0, 0.0, 0.0), point(2.0, 0.0, 0.0), point(1.0, 1.0, 0.0)],
    [point(0.0, 0.0002, 0.0), point(1.0, -1.0, 0.0), point(1.0, 0.0, 0.0)],
    [point(1.0, 0.0, 0.0), point(2.0, 0.0, 0.0), point(1.0, -1.0, 0.0)],
  ]

  mended = mend.repair(triangles, 0.001)
  Console.print("{mended.fates[0]}")  // split into faces [0, 1]
  Console.print("{mended.flipped}")  // [false, false, false, true]
  Console.print("{mended.report}")  // 1 open border, 0 overshared edges, 0 one-sided pieces
  for border in mended.report.borders {
    Console.print("open along {border.vertices}")  // open along [2, 0, 4, 3]
  }
}
```

Choose a welding distance that's wider than the model's cracks and narrower than its smallest detail. A wider one merges vertices that were meant to differ, which can leave new defects in the report. `repair` fails, with `InvalidDistance`, only if the distance is negative, infinite or NaN. demo/main.stet is a longer example.

| The result's field | What it holds |
|-|-|
| `mesh` | `vertices`, and `faces` of three vertex numbers each, counterclockwise from outside |
| `fates` | For each input triangle, `:kept(face)`, `:split(faces)` or `:dropped(reason)`. The reason is `:not_finite`, `:collapsed`, `:duplicate_of(triangle)`, or `:covered` if earlier triangles have all of its parts |
| `sources` | For each face, the triangle that it came from |
| `flipped` | For each face, whether it winds against that triangle |
| `report` | `borders`, `overshared_edges` and `one_sided_pieces`. `is_clean()` is true if there are none |

A closed piece faces outward. An open one keeps the winding of most of its area. So does a closed one inside another, such as a cavity, unless the whole object is inside out. Holes are reported and not filled. Faces that cross each other, and surfaces that meet at just a vertex, aren't looked for.

A million triangles take 2 to 8 seconds on one core, depending on the damage, and under 1 GB. bench/main.stet times them.

## What's proved
These hold for every call that returns.
- Every triangle has one fate, every face has one source, and a triangle's fate names exactly the faces that have it as their source.
- Welding moves no corner farther than the welding distance. For a kept triangle, that's proved all the way to the mesh that you get. For a split one, it's proved up to the split. The function that measures a distance, in floating point, is only tested.
- No face of a piece that's reported as one-sided is flipped. Finding those pieces is only tested.
- Every finite distance from 0 up is accepted, and no other.

## What's only tested
The rest is tested, by examples and by slow, plain checks on random soups: that near corners do merge, that the right triangles are dropped, that cracks close and a split's parts tile their triangle, that a sound model is unchanged, that faces agree and face outward, and that the report is exact. So is that `repair` ends without a panic. Indexes that the compiler can't prove are checked at run time.
