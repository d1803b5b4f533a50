# mend
Mends triangle soup, such as an exported model whose corners almost match. It welds the triangles into an indexed mesh, drops collapsed and duplicate faces, closes cracks at T-junctions, makes faces agree on their outward side and lists the defects that remain.

Add it to your project with `stet add PATH/TO/THIS/FOLDER local/mend`.

```stet
import local/mend { point }

fn main() {
  triangles = [
    [point(0.0, 0.0, 0.0), point(2.0, 0.0, 0.0), point(1.0, 1.0, 0.0)],
    [point(0.0, 0.0002, 0.0), point(1.0, -1.0, 0.0), point(1.0, 0.0, 0.0)],
    [point(1.0, 0.0, 0.0), point(2.0, 0.0, 0.0), point(1.0, -1.0, 0.0)],
  ]

  mended = mend.repair(triangles, 0.001)
  Console.print("{mended.fates[0]}")  // split into faces [0, 1]
  Console.print("{mended.flipped}")  // [false, false, false, true]
  Console.print("{mended.report}")  // 1 open border, 0 overshared edges, 0 one-sided pieces
  for border in mended.report.borders {
    Console.print("open along {border.vertices}")  // open along [2, 0, 4, 3]
  }
}
```

Choose a welding distance that's wider than the model's cracks and narrower than its smallest detail. A wider one merges vertices that were meant to differ, which can leave new defects in the report. `repair` fails, with `InvalidDistance`, only if the distance is negative, infinite or NaN. demo/main.stet is a longer example.

| The result's field | What it holds |
|-|-|
| `mesh` | `vertices`, and `faces` of three vertex numbers each, counterclockwise from outside |
| `fates` | For each input triangle, `:kept(face)`, `:split(faces)` or `:dropped(reason)`. The reason is `:not_finite`, `:collapsed`, `:duplicate_of(triangle)`, or `:covered` if earlier triangles have all of its parts |
| `sources` | For each face, the triangle that it came from |
| `flipped` | For each face, whether it winds against that triangle |
| `report` | `borders`, `overshared_edges` and `one_sided_pieces`. `is_clean()` is true if there are none |

A closed piece faces outward. An open one keeps the winding of most of its area. So does a closed one that's wholly inside another closed one, such as a cavity, unless the whole object is inside out. Holes are reported and not filled. Faces that cross each other, and surfaces that meet at just a vertex, aren't looked for.

A million triangles take 2 to 10 seconds on one core, depending on the damage, and under 1 GB. Allow twice as long if they're all in small solids that touch along cracked edges. bench/main.stet times them. Both grow with the number of times that a corner lands on an edge, which is quadratic if many edges overlap along one line.

## Limits
**Solids that touch along an edge** have their cracks closed, and the stretches that they share are reported as overshared. Two such cracks look like a thin neck: two runs of edges that part, go side by side within the welding distance and meet again, with no face between them. So every such neck is closed, unless it's a sharp rim. It counts as one if two of the faces on its opposite sides stay within twice its width of each other, and the others form a wedge of under 85°.
- A sound neck that's thinner than the distance is closed too, and reported as overshared. So is a slit, or the root of a wall, that's so thin. A smaller distance keeps them.
- Solids that touch can be taken for a rim if their faces there are as flat against each other as that, as when two blades meet edge to edge. Then their cracks stay, and one can be turned inside out with no warning.
- Sound solids that share no edge stay apart, and aren't reported, if a corner of one only comes near the other's edge.

**The narrow part of a hole** is closed as a crack, unless that would put a third face of the same surface on an edge. Then it's left open, and the border is reported. A fin or a sheet that meets another surface is joined to it. Holes can cut a solid into sheets, so sheets whose borders touch count as one surface, unless their faces fan out from the edge: each is thicker than the distance, and gets farther than that from the others.
- A solid with holes can still get an overshared edge where it's thinner than the distance, or where the holes leave a scrap that looks like a fin or like another solid. It can also get one where a corner lies exactly on an edge, or if every hole closes.
- A fin whose border touches the surface's isn't joined where their faces don't fan out. Rarely, nor is one that shares an edge with a crack's lip there.

**Outward sides, duplicates and slivers** have these limits:
- An open piece encloses nothing. So if a hollow model's outer skin has a hole, its cavity is turned to face outward.
- A closed piece inside another keeps the winding of most of its area, so scrambled windings can't say whether it's a cavity.
- A winding doesn't spread across an overshared edge. So solids with a wall in common aren't turned outward, and nor is one that others touch all the way round a loop.
- Faces with the same vertices are duplicates whatever their windings, so a double-sided sheet becomes single.
- A loose triangle that's no thicker than the distance collapses, and an empty mesh has a clean report.
- Slivers among thin faces can, rarely, leave a defect, which is reported. If a sliver is left on an edge where solids touch, it shows only as more overshared edges, and one of the solids can be inside out.

## What's proved
These are claims on `repair`, about the mesh and the report that you get. They hold for every call that returns.
- Every finite distance from 0 up is accepted, and no other.
- Every vertex is one of the input's corners. No face repeats a vertex, no two faces have the same vertices, and no vertex is unused.
- Every triangle has one fate, every face has one source, and a triangle's fate names exactly the faces that have it as their source.
- A kept triangle's corners are each within the welding distance of its face's, in the order that `flipped` says.
- A split triangle has an outline, which runs through three vertices within the distance of its corners, and between them through vertices that land on its sides, in order. Its parts add up to that outline, and wind as it does unless `flipped` says otherwise. Each part is in the mesh, as its own face or an earlier triangle's. Where the outline goes out and back along the same edge, as at a thin tip, it needs no part.
- Every reason for a drop is true. A triangle is `:not_finite` just when a coordinate isn't finite. A `:collapsed` one has two corners at one vertex, or an outline that only goes out and back. A `:covered` one has parts, and earlier triangles have them all. `:duplicate_of` names an earlier triangle that wasn't dropped, and that has the same three vertices, or has a part that does.
- The report's borders run along every open edge, and no other. It lists every overshared edge with its faces, and no other.
- Two faces that have an edge to themselves agree, unless they're in a piece that's reported as one-sided. Each of those is one whole piece that no flips could orient, and none of its faces is flipped.
- The report is clean just when every edge has exactly two faces, and they agree.

The proofs stop in three places.
- They rely on the floating-point functions that measure a distance, and that say whether and where a vertex lands on an edge. Those are only tested.
- They allow a corner to go to any vertex within the distance, and an edge to be split at any of the vertices that land on it, or at none. So they don't say that anything gets mended.
- Winding is the order of a face's vertices. A part that's thinner than the distance can wind the right way and still be folded over in space.

## What's only tested
The rest is tested, by examples and by slow, plain checks on random soups:
- Near corners merge, each into its nearest vertex.
- Cracks close, and a sound model is unchanged, within the limits above.
- Solids that touch along an edge each face outward, and missing triangles lead to no overshared edge, within the same limits.
- The side that a piece's faces agree on is the outward one, and a cavity is told from a solid that sticks out.
- The report lists nothing twice, and no border visits a vertex twice.
- `repair` ends, and without a panic. Indexes that the compiler can't prove are checked at run time.
