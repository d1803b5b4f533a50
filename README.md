# mend
A 3D model that has been exported often arrives as *triangle soup*: a list of unrelated triangles whose corners almost match. This Stet package turns such a list into a mesh whose faces share their vertices. It merges nearby corners, drops collapsed and duplicate faces, closes cracks, turns the faces outward and lists the defects that remain. If you ask, it also fills holes and drops small scraps. It doesn't read or write files.

## Getting started
Make a program, and add this folder to it.

```sh
stet new try tool empty
cd try
stet add PATH/TO/THIS/FOLDER local/mend
```

Put this in src/main.stet. The second triangle's first corner is slightly off, the last two triangles meet halfway along an edge of the first, and the last one faces the wrong way.

```stet
import local/mend { point }

fn main() {
  triangles = [
    [point(0.0, 0.0, 0.0), point(2.0, 0.0, 0.0), point(1.0, 1.0, 0.0)],
    [point(0.0, 0.0002, 0.0), point(1.0, -1.0, 0.0), point(1.0, 0.0, 0.0)],
    [point(1.0, 0.0, 0.0), point(2.0, 0.0, 0.0), point(1.0, -1.0, 0.0)],
  ]

  mended = mend.repair(triangles, 0.001)
  Console.print("{mended.fates[0]}")
  Console.print("{mended.flipped}")
  Console.print("{mended.report}")
  for border in mended.report.borders {
    Console.print("open along {border.vertices}")
  }
}
```

`stet run` then prints this. The border is the outline of the sheet that the triangles make.

```text
split into faces [0, 1]
[false, false, false, true]
1 open border, 0 overshared edges, 0 one-sided pieces
open along [2, 0, 4, 3]
```

The second argument of `repair` is the *welding distance*. Corners that are within it of each other can be merged, or *welded*, and no corner moves farther. Choose a distance that's wider than the model's cracks and narrower than its smallest detail. A wider one merges vertices that were meant to differ, which can leave new defects in the report. `repair` fails, with `InvalidDistance`, only if the distance is negative, infinite or NaN.

For a longer example, run `stet run demo/main.stet` in this folder.

## Words used here
- A **triangle** and its corners are part of your input. A **face** and its vertices are part of the mesh that you get back.
- A face's **winding** is the order of its vertices, which run counterclockwise when seen from outside. To **flip** a face is to reverse that order. Two neighbors **agree** if they have the same side outward.
- A **crack**, or T-junction, is where one triangle's corner **lands** partway along another's edge. It's closed by splitting that edge. Its two sides are its **lips**.
- An edge is **open** if it has one face, and **overshared** if it has three or more. A **border** is a run of open edges, and a **hole** is a border that forms a loop.
- A **piece** is a set of faces that are joined by edges with exactly two faces. It's **closed** if it encloses a space, as a solid's surface does. Otherwise it's open, and is also called a **sheet**.
- A piece is **one-sided** if no flips can make all its faces agree, as in a Möbius strip.
- A **skin** is the whole surface of a solid. It's usually one closed piece, but solids that touch it can cut it into several. A **cavity** is a closed piece that faces inward, inside a skin.
- A **fin** is a sheet that stands on another surface, along an overshared edge.
- A **contact** is an edge where two solids only touch, but where holes have left just two faces. It doesn't join them into a piece.
- A **fragment** is a piece whose every vertex is on an open or overshared edge. A strip that's one face wide is a fragment.
- A **sliver** is a face that's no thicker than the welding distance.
- A **sound** model is one that has no damage to mend.

## What you get back
| Field | What it holds |
|-|-|
| `mesh` | It has `vertices`, and `faces` of three vertex numbers each. |
| `fates` | It says what became of each triangle: `:kept(face)`, `:split(faces)` or `:dropped(reason)`. |
| `sources` | It names the triangle that each face came from. |
| `flipped` | It says whether each face winds against that triangle. |
| `report` | It lists the `borders`, `overshared_edges` and `one_sided_pieces`. If there are none, the report is *clean*, and `is_clean()` is true. |

A triangle is dropped as `:not_finite` if it has a NaN or an infinity, and as `:collapsed` if it shrank to a line or a point. It's dropped as `:duplicate_of(triangle)` if it repeats an earlier one, and as `:covered` if it was split and earlier triangles have all of its parts. The last reason is `:scrap`. That only comes up if you ask for scraps to be dropped, but a `match` on every reason has to list it either way.

A closed piece is turned to face outward. An open piece has no outside, so it keeps the winding of most of its area. So does a closed piece that's wholly inside a skin, such as a cavity, unless the whole object is inside out. A skin with no hole encloses its cavities however other solids touch it, along edges or with a wall in common. A piece still counts as inside if it sticks out by no more than the welding distance. One that sticks out farther is a solid of its own.

## Filling holes
`repair` only reports holes. `repair_and_fill` also takes a *hole limit*, and fills each hole whose length around is at most that. The faces that fill a hole are its *patch*. `F64.infinity()` allows any length. A negative or NaN limit fails with `InvalidHoleLimit`, after the distance is checked.

```stet
import local/mend { point }

fn main() {
  (a, b) = (point(0.0, 0.0, 0.0), point(10.0, 0.0, 0.0))
  (c, d) = (point(0.0, 10.0, 0.0), point(0.0, 0.0, 10.0))
  triangles = [[a, c, b], [a, b, d], [a, d, c]]

  filled = mend.repair_and_fill(triangles, 0.01, 50.0)
  Console.print("{filled.patches[0].faces}")  // [3]
  Console.print("{filled.report.is_clean()}")  // true

  limited = mend.repair_and_fill(triangles, 0.01, 40.0)
  for reason in limited.why_open {
    Console.print("{reason}")  // it's longer than the limit
  }
}
```

| Field | What it holds |
|-|-|
| `mesh`, `fates` | They're what `repair` gives, apart from flips, with the patches' faces after all the others. |
| `sources` | It has `:triangle(number)` or `:patch(number)` for each face. |
| `flipped` | It says whether each face winds against its triangle, and is false for a patch's faces. |
| `patches` | For each hole that was filled, it has the loop of `vertices`, in either direction, and the `faces`. |
| `report` | It lists the defects of the filled mesh. |
| `why_open` | For each of the report's borders, it has the first of the reasons below that applies. |

1. `:not_a_loop` means that the border has two ends, as a fin's does.
2. `:one_sided` means that it's on a one-sided piece.
3. `:too_long` means that it's longer than the limit.
4. `:flat_rim` means that it's the outer rim of a flat piece, which a patch would only double.
5. `:ring_gap` means that it's an edge of a *ring-shaped gap*. Such a gap has flat borders in one plane, one inside another, with no face between them. A pipe's missing end is one, and patches there would seal the bore.
6. `:no_patch` means that no allowed patch was found.

A hole of n edges gets n − 2 faces on its own vertices, or stays wholly open. A patch isn't allowed if one of its faces has no area, repeats a face, or adds an edge that's there already. Nor may it turn a piece against another that it touches along an edge, if they came in with no face to flip and aren't mere fragments.

A hole is *flat* if it's within the welding distance of one plane, and then its patch covers it with no face folded over. A bent hole of up to 100 edges gets the allowed patch of least area. Holes that touch at vertices are each filled. Outward sides are decided on the filled mesh, but patches don't count toward the winding of most of a piece's area.

## Dropping scraps
`repair_without_scraps` also takes a *scrap size*, which is an area. Once corners are welded and cracks are closed, faces that share an edge are in one *group*, even if the edge is overshared. Touching at a vertex doesn't join them. A group is a *scrap* if its area is less than the size, whether it's open or closed. Scraps are left out of the mesh, and their triangles, with any copies, are `:dropped(:scrap)`.

```stet
import local/mend { point }

fn main() {
  (a, b) = (point(0.0, 0.0, 0.0), point(10.0, 0.0, 0.0))
  (c, d) = (point(0.0, 10.0, 0.0), point(0.0, 0.0, 10.0))
  crumb = [point(20.0, 0.0, 0.0), point(21.0, 0.0, 0.0), point(20.0, 1.0, 0.0)]
  triangles = [crumb, [a, c, b], [a, b, d], [a, d, c]]

  mended = mend.repair_without_scraps(triangles, 0.01, scrap_size: 0.6)
  Console.print("{mended.fates[0]}")  // dropped, since it's part of a scrap
  Console.print("{mended.fates[1]}")  // kept as face 0

  filled = mend.repair_and_fill_without_scraps(triangles, 0.01, hole_limit: 50.0, scrap_size: 0.6)
  Console.print("{filled.report.is_clean()}")  // true
}
```

`repair_and_fill_without_scraps` drops the scraps first, and then fills the holes. A size of 0 gives the answers of `repair` and `repair_and_fill`. A negative, infinite or NaN size fails with `InvalidScrapSize`, after the distance and any hole limit are checked.

## Limits that you're likely to meet
A clean report says that every edge has two faces that agree. It doesn't say that the shape is the one that you meant.

These limits apply to every call:
- The package doesn't look for faces or patches that cross each other, or for surfaces that meet at just a vertex.
- A skin with a hole encloses nothing. So if a hollow model's hole isn't filled, its cavity is turned to face outward. A crack that stays open is such a hole.
- Only its winding tells a cavity from a solid inside another. If the windings are scrambled, a cavity can come back as a solid.
- Faces with the same vertices are duplicates whatever their windings, so a double-sided sheet becomes single.
- Where solids touch along an edge, their cracks are closed, and the edges that they share are reported as overshared.
- A winding doesn't spread across an overshared edge. So solids with a wall in common aren't turned outward, and nor is one that others touch all the way round a loop.
- A loose triangle that's no thicker than the distance collapses. If every triangle is dropped, the empty mesh has a clean report.

These apply when you drop scraps:
- **A small part or a small cavity can't be told from a scrap, and is dropped too.** Choose a size that's less than the surface area of the smallest one that you want to keep.
- **A scrap takes part in welding and in closing cracks before it's dropped.** So a vertex that stays can be a scrap's corner, and an edge that a scrap split stays split. In a model that's no thicker than twice the distance, a scrap's corner can draw in corners from both sides. That collapses some of the model's faces, and the report can still be clean.

These apply when you fill holes:
- A bowl can't be told from a solid with a hole, so its rim is filled if it's within the limit. So are both borders of a pipe's missing end, if they aren't in one plane.
- A missing crease can come back rounded, even in a hole of under 100 edges, since the patch of least area can cut the corner. Take a cube whose sides are 16 by 16 grids, and remove two neighboring sides. Its hole has 96 edges, and it comes back with 95% of its volume.
- A hole of more than 100 edges is first cut down to 100. So its patch needn't have the least area, a missing crease comes back rounded, and a hole that's bent far enough can get folds.
- A face that floats in a hole, or hangs in it by one corner, isn't joined to the patch. If the two are in one plane, that's a ring-shaped gap. Give a scrap size to drop such faces first.
- Any face that lies along the plane of a ring-shaped gap and reaches into it is between its borders, however large the face is. So if a pipe's missing end stands on a slab, both borders are filled.

The rarer limits are under [Fine points](#fine-points).

## Speed
A million triangles take 2 to 10 seconds on one core, depending on the damage, and under 1 GB. Allow twice as long if they're all in small solids that touch along cracked edges. They take about as long with a scrap size as without. A height map takes about as long whatever finite height marks its missing data. Time and memory grow with the number of times that a corner lands on an edge, which is quadratic if many edges overlap along one line.

Filling adds up to 15 seconds for a million triangles, or 25 if they have 10,000 holes of 100 edges. Two holes of 5,000 edges take 0.1 seconds in all, and two of 500,000 take 8. The time is quadratic for thousands of borders that are all inside each other, and for a hole like a comb with a very thin back, where 100,000 edges take half a minute. bench/main.stet times the large models.

## What's proved
`stet prove` checks that the fates and the report are true, for every call that returns. The proofs don't say that anything gets mended, or that a solid faces outward, even if its report is clean.

These are proved of `repair`:
- Every finite distance from 0 up is accepted, and no other.
- Every vertex is one of the input's corners. No face repeats a vertex, no two faces have the same vertices, and no vertex is unused.
- Every triangle has one fate, every face has one source, and a triangle's fate names exactly the faces that have it as their source.
- A kept triangle's corners are each within the welding distance of its face's, in the order that `flipped` says.
- A split triangle's corners each move no farther than the distance too. Its outline runs through them, and in order through vertices that land on the sides between them. Its parts add up to that outline, and wind as it does unless `flipped` says otherwise. Each part is in the mesh, as its own face or an earlier triangle's. Where the outline goes out and back along the same edge, as at a thin tip, it needs no part.
- Every reason for a drop is true. A triangle is `:not_finite` just when a coordinate isn't finite. A `:collapsed` one has two corners at one vertex, or an outline that only goes out and back. A `:covered` one has parts, and earlier triangles have them all. `:duplicate_of` names an earlier triangle that wasn't dropped, and that has the same three vertices, or has a part that does.
- The report's borders run along every open edge, and no other. It lists every overshared edge with its faces, and no other.
- Two faces that have an edge to themselves agree, unless both of its ends are on borders, or they're in a piece that's reported as one-sided. Each of those is one piece that no flips could orient, and none of its faces is flipped. Such a piece is reported whole, except that it may stop at an edge with both ends on borders.
- The report is clean just when every edge has exactly two faces, and they agree.

These are proved of `repair_and_fill`:
- It refuses a bad distance, then a bad limit, and nothing else.
- The vertices, the fates, and the first faces and their sources are `repair`'s, apart from which faces are flipped. Every later face is in exactly one patch, and isn't flipped.
- Each patch's loop is within the limit. Its faces use only that loop's vertices.
- The report is as true of the filled mesh as `repair`'s is of its own, given the five checks below. There's one reason for each border.

Five rules of filling are checked on every call, which would panic if one were broken. A patch lists n − 2 faces. No face repeats a vertex or another face. Every edge of a patch has exactly two faces, and they agree. The borders that are left run along just the open edges. Both ends of each contact are still on borders.

These are proved of `repair_without_scraps`:
- It refuses a bad distance, then a bad size, and nothing else. A size of 0 gives exactly `repair`'s answer.
- Every scrap goes, and no other group loses a face. Two faces are in one group just when a chain of shared edges joins them. That's proved of the step that drops scraps. It's only tested that this step starts from the faces that `repair` gives, joined in the same way.
- `repair`'s rules for the mesh, the report, the sources and kept triangles hold here too.
- Each fate was true before the scraps went, and can only change to `:scrap`, though a split triangle may lose some of its faces. A `:not_finite` or `:collapsed` triangle keeps its reason, and `:duplicate_of` still names one that wasn't dropped.

What's proved or checked of `repair_and_fill` holds for `repair_and_fill_without_scraps`, with `repair_without_scraps` in place of `repair`. It refuses a bad size too, after the limit.

The proofs stop in three places.
- They rely on the floating-point functions that measure a distance, a group's area or the length around a loop, and that say whether and where a vertex lands on an edge. Those are only tested.
- They allow a corner to go to any vertex within the distance, so even corners at the same point needn't merge. They allow an edge to be split at any of the vertices that land on it, or at none.
- Winding is the order of a face's vertices. A part that's thinner than the distance can wind the right way and still be folded over in space.

## What's only tested
The rest is tested, by examples and by slow, plain checks on random soups:
- Near corners merge, each into its nearest vertex.
- Cracks close, and a sound model is unchanged, within the limits above.
- Solids that touch along an edge each face outward, and missing triangles lead to no overshared edge, within the same limits.
- At an edge with both ends on borders, two faces disagree only in a one-sided piece, or where there's a sign that solids touch, as [Contacts](#contacts) says. A strip has no such sign.
- The side that a piece's faces agree on is the outward one. A cavity is told from a solid that sticks out, in any rotation, and whatever touches its skin.
- The report lists nothing twice, and no border visits a vertex twice.
- Holes do get filled, each patch's loop is the hole that it fills, and each reason for leaving a border is the first that's true.
- A patch's faces have area, cover a flat hole once, and have the least area for a bent one. Filling makes no piece one-sided.
- A scrap size of 0 changes nothing about filling.
- A duplicate or covered triangle becomes a scrap just when what it repeats has gone.
- All four functions end, and without a panic. Indexes that the compiler can't prove are checked at run time.

## Fine points
### Thin necks
A *neck* is two runs of edges that part, go side by side within the welding distance and meet again, with no face between them. Two cracks along an edge where solids touch look just like one. So every neck is closed, unless it's a *sharp rim*, such as a blade's edge. It counts as one if two of the faces on its opposite sides stay within twice its width of each other, and the others form a wedge of under 85°.
- A neck that's meant to be so thin is closed too, and reported as overshared. So is a slit, or the root of a wall, that's thinner than the distance. A smaller distance keeps them.
- Solids that touch can be taken for a sharp rim if their faces there are as flat against each other as that, as when two blades meet edge to edge. Then their cracks stay, and one can be turned inside out with no warning.
- Sound solids that share no edge stay apart, and aren't reported, if a corner of one only comes near the other's edge.

### Narrow holes
The narrow part of a hole is closed as a crack, unless that would put a third face of the same surface on an edge. Then it's left open, and the border is reported. A fin or a sheet that meets another surface is joined to it. Holes can cut a solid into sheets, so sheets whose borders touch count as one surface, unless their faces fan out from the edge. They do that if each is thicker than the distance, and gets farther than that from the others.
- A solid with holes can still get an overshared edge where it's thinner than the distance, or where the holes leave a part that looks like a fin or like another solid. It can also get one where a corner lies exactly on an edge, or if every hole closes.
- A fin whose border touches the surface's isn't joined where their faces don't fan out. Rarely, nor is one that shares an edge with a crack's lip there.

### Slivers and common walls
- Slivers among thin faces can, rarely, leave a defect, which is reported. If a sliver is left on an edge where solids touch, it shows only as more overshared edges, and one of the solids can be inside out.
- A crack can, rarely, stay open beside a common wall whose two copies are cut into triangles differently. That skin then encloses nothing.

### Patches
- A long hole is cut down by taking off whichever corner needs the shortest new edge, again and again. Corners that would give a sliver or a fold, seen from where the hole looks largest, are taken last. Rarely, the mesh's own edges leave no way to finish, though other cuts would have.
- Where borders touch, the holes are told apart by the angles of the faces there. On a crumpled surface, or one that's mostly missing, two holes can get one patch, or one can stay open.
- A side that slopes gently through the plane of a ring-shaped gap counts as between its borders only if one of its faces stays within twice the distance of that plane, as far as the outer border goes.
- A loop that climbs a height map's cliff is measured only to within the rounding of its height. If the height that marks missing data is huge, the loop can stay open as `:flat_rim` or `:no_patch`.

### Contacts
Holes can leave an edge where solids touch with just two faces, which looks like a sheet that's partly wound backward. Such an edge is taken for a contact if both of its ends are on borders, and those show that it has lost faces. A contact doesn't join its two faces into a piece, so they needn't agree, and the holes at its ends stay open as `:no_patch`. Either of two signs will do:
- Open edges outline two more triangles on it, which are over 1° from its faces and aren't both within their fold. Its faces have to be in different pieces without such edges.
- Its faces came in disagreeing, and it has those two outlines, or an end with an overshared edge, or an end with open edges both in front of the faces and behind them, by over 10°. The piece has to agree at all its other edges, and have at least 16 of those for each such edge.

Neither sign counts in a fragment, so a strip never has a contact. A sheet that does show a sign keeps its disagreement, beside a reported border.

Where there's no sign, solids are still taken for one sheet, and one can be turned inside out, even with a clean report after filling. That happens if most of their faces round the edge are missing, or if the holes are larger than a triangle and the windings are wrong too. A patch can also turn one where holes have left them no edge in common. With a random tenth of two cubes missing, faces are flipped in under 1 try in 1,000, and with a quarter, in a few of 100.

## Finding your way in the code
mend.stet has the public names and their claims. Each stage has a folder in src/, and src/pipeline.stet runs them in this order.

| Stage | Start with | What it does |
|-|-|-|
| 1. welding/ | weld.stet | Merges nearby corners into vertices |
| 2. cracks/ | junctions.stet | Drops collapsed and duplicate faces, splits edges and records each fate |
| 3. scraps/ | scraps.stet | Drops scraps, if there's a scrap size |
| 4. orienting/ | outward.stet | Finds contacts, skins and cavities, and chooses which faces to flip |
| 5. reporting/ | defects.stet | Lists the defects that remain |
| 6. filling/ | holes.stet | Patches holes, if that's asked for. Stages 4 and 5 then run again |

The stages share space/, which measures and searches, and topology/, which says how faces are joined. specs/ has the terms that the public functions' claims use, and never runs.

tests/ has a folder for each stage too. tests/rules/ checks the rules on random soups, and tests/helpers/ has the models and measures that the tests share. The scripts in test/ compare times. `stet test --scripts` runs them all.
