# Reviews
Bugs 1 to 5 have been fixed since. The owner decided that the other gaps stay as limits.

## 2027-01-08, at 3b77dba
The distance is 0.01. Cube A runs from (0, 0, 0) to (10, 10, 10). Every cube has 12 triangles, which face outward unless it's called inward.

### Bugs, worst first
**1. Two missing triangles turn a whole solid inside out, and after filling the report is clean.**
- Input: A without (10, 0, 0), (10, 10, 0), (10, 10, 10), and the cube from (10, 10, 0) to (20, 20, 10) without (10, 10, 0), (10, 10, 10), (10, 20, 10). So they touch along an edge, and each lacks one triangle there.
- Right: no face is flipped. All 22 came in facing outward, and NOTES.md's rule 8 says that solids that touch along an edge each come back that way. None of README.md's limits applies. With both triangles, nothing is flipped and the volume is 2,000.
- Got: `repair` flips all 11 faces of the second cube, and reports only a border. `repair_and_fill`, at any length, gives a **clean report and a volume of 0**.
- It's the same at a distance of 0. With sides that are 10 × 10 grids, the like two triangles flip 1,199 faces. With a random tenth of those grids' triangles missing, `repair` turned a cube in 34 of 200 trials, and reported a one-sided piece in 3 more.

**2. A hollow solid with no hole has its cavity turned outward, if other solids touch it all round a loop.**
- Input: A, an inward cube from (3, 3, 3) to (7, 7, 7), and four cubes of side 10 whose lowest corners are (−10, 0, 10), (10, 0, 10), (0, 10, 10) and (0, −10, 10). Each of the four touches one of A's top edges.
- Right: no face is flipped, and the volume is 4,936. README.md says that a cavity keeps its winding unless the outer skin has a hole. Of a solid that's touched all round a loop, it says only that it isn't turned outward. Without the fourth cube, the cavity is kept.
- Got: `repair` and `repair_and_fill_without_scraps` flip the cavity's 12 faces, for a volume of 5,064. The report has just the 8 edges where the cubes touch.
- One cube stacked on the hollow A does it too. Of 400 correctly wound voxel models, with 60% of a 6 × 6 × 6 grid filled, 46 had faces flipped.

**3. A pocket that's flush with a wall is a cavity or a solid, depending on which way the model is turned.**
- Input: A and an inward cube from (0, 6, 2) to (2, 8, 4). Then the same after half a turn, which takes (x, y, z) to (10 − x, 10 − y, z).
- Right: the same answer both times, since it's one model. That should be 992, as no part of the pocket sticks out.
- Got: 992 with no flips, and then 1,008 with the pocket's 12 faces flipped. Both reports are clean. On each axis, a pocket is kept at the low wall and flipped at the high one.

### For the owner to decide
README.md or NOTES.md names each of these gaps. I tried them, and they could hurt a user.
- **A dropped scrap can still damage the model,** since it takes part in welding. Put the triangle (0, 0, 0.0075), (−1, 0, 0), (0, −1, 0) before a box from (0, 0, 0) to (10, 10, 0.015), at a size of 1. It's dropped, but two of the box's faces collapse, and the volume goes from 1.5 to 1, with a clean report. Alone, the box is unchanged.
- **An old program can stop compiling,** though the ticket says that it works unchanged. A `match` on `repair`'s four old reasons is refused until it has `:scrap`.
- **A pipe's bore can be capped, with a clean report.** Take a pipe of radii 3 and 5 whose end, at z = 10, is missing. Both borders are capped if the inner one is 0.05 higher, or if a closed box from (3.5, 0, 10) to (4, 0.5, 11) stands in the gap. So they are if the pipe is tilted and rounded to F32, at a distance of 0.
- **A cavity is easily lost.** With bug 2's cavity, and one of A's triangles missing and not filled, the cavity is flipped. With no triangle missing but scrambled windings, it came back as a solid in 92 of 200 trials.
- **Solids with a wall in common aren't mended.** Two stacked cubes of side 10 lose one copy of the wall, for a volume of 2,333, and stay inward if they came that way. Four overshared edges are reported.
- **A hole beside an edge where solids touch isn't filled.** With just one of bug 1's triangles missing, it stays as `:not_a_loop`.
- **Closing the narrow part of a hole can leave one that can't be filled.** On a cracked 200-sided cylinder with fans for caps, and scattered triangles missing, 4 of 300 trials kept a `:no_patch` border. The one that I cut down is clean at a distance of 0.001.
- **A size that's too large drops everything, with a clean report,** as for A at 601.

### What else I tried, and found nothing wrong with
I used a separate caller, and checks that share no code with the package.
- The ticket's seven cases, an empty soup, and a cube scaled by 1e160 and 1e-160.
- 30,000 random soups, some scaled as far as 1e-310 and 1e307. None panicked, just the scraps went, and filling added no overshared edge or one-sided piece.
- 1,800 spheres, cubes, tori and hollow balls with a ragged hole. All came out clean once scraps were dropped and holes filled.
- Known solids that were rotated, rounded to F32, jittered, cracked, doubled, scrambled or holed. Only cracked cylinders with thin faces kept defects, and apart from the `:no_patch` above, none did once I kept distinct corners more than the distance apart.
- Jagged flat holes of up to 600 edges.
- Times for fans, rods, nested rings, perforated sheets, 20,000 faces on one edge and a sphere at distances from 0.001 to 1, with up to 256,000 triangles. All took under 2 seconds. Soups whose cracks were wider than the distance took up to 9, for 160,000 triangles with filling. I didn't time a million.

## 2027-01-08, second review, at 1e5ea77
I looked where the review above didn't, and didn't try its bugs again. The distance and cube A are the same.

### Bugs, worst first
**4. A height map with a "no data" region takes minutes, where seconds would do.**
- Input: a grid of 500 × 500 unit squares, each cut from (i, j) to (i + 1, j + 1), for 500,000 triangles. The height at (i, j) is −3.4028235e38 if i < 200, and otherwise 0. That's the lowest F32, which elevation files often use for missing data.
- Right: a few seconds. README.md gives 2 to 10 for a million triangles, unless many corners land on edges, and here none does. With −9999 for the missing heights, it takes 1.7.
- Got: `repair` takes **407 seconds**, and then keeps every triangle as it was.
- The time is quadratic: 1.6 seconds for 125 × 125, and 28 for 250 × 250. With heights of 1e20 over half of a 200 × 200 grid, it's 20 seconds.

**5. Two holes are left open as a ring-shaped gap, though faces cover all the space between them.**
- Input: A with a square hole in its top, from (4, 4, 10) to (6, 6, 10). The rest of the top is four trapezoids, of two triangles each. On it stands a box from (0.5, 1.5, 10) to (9.5, 8.5, 12), with no bottom. That's 28 triangles, all facing outward. Fill holes of any length.
- Right: two patches, a clean report and a volume of 1,126. README.md gives `:ring_gap` only for borders "with no face between them", and NOTES.md counts a face that "lies along their plane, whatever piece it's in", as A's top does. Each solid alone is filled.
- Got: no patch, and two borders whose reason is `:ring_gap`.
- The answer depends on the size of the triangles. Cut each of A's into four at its midpoints, and the same shape gets the right answer. Likewise, a pipe with a missing end that stands on a slab is left open if the slab's top is 2 triangles, and capped if it's a 7 × 7 grid.

### For the owner to decide
README.md names each of these gaps. I tried them, and they could hurt a user.
- **A long, narrow hole can be patched through the inside of the solid, with a clean report.** Take a closed cylinder of radius 5 and height 10, with 200 sides and 20 rows, and remove 196 neighboring cells from the eleventh row. Their area is 15, but the patch's is 82, and the volume goes from 785 to 773. With 100 sides and 98 cells, the patch is right. Spiral slits went wrong at all four sizes that I tried.
- **A missing band cuts a solid in two, with a clean report.** Remove that whole row from a 48-sided cylinder, and each half is capped like a bowl. The volume goes from 783 to 744.
- **A watertight isosurface can come back with defects,** since some of its vertices are very near each other. Of 120 hollow balls made by marching tetrahedra on a unit grid, 8 got overshared edges, and 3 of those got a border too. At a distance of 0.1, 30 had defects, and at 0.001 none did. The defects are reported.
- **Slivers on an edge where two cubes touch can turn one inside out.** It happened in 13 of 6,000 trials with four cuts on that edge. In 9 of them, the report had only overshared edges, as it does when all is well.

### What else I tried, and found nothing wrong with
I used a separate caller, and checks that share no code with the package. Nothing panicked.
- Solids that touch at just a vertex, with holes there. Cavities that touch the outer skin at a vertex or along an edge, in 1,200 rotations.
- A cube without each set of up to five triangles, and 19 shapes with up to five missing at random. Flat sheets with up to 40% missing. The odd answers that I saw fit the rules for least area and for a hanging face.
- Pipes, coins, lenses, cones and chamfers whose surfaces each have a different number of sides, as from CAD, with walls as thin as 0.02. All 4,650 came out clean, with no flips.
- Cracks and slivers in Möbius strips, fins and three sheets on one edge. Only slivers left new defects or a sheet unjoined.
- The direction and the ends of each border, on 20,000 small soups. A cracked, holed, hollow cube as far as 1e12 from the origin.
- A million triangles, with scraps dropped and holes filled: 4 to 8 seconds. 30,000 copies of a cube, 10,000 stacked plates, 50,000 stacked sheets and one stray corner at 3e38 each took under 2. 100,000 triangles that overlap in one plane took 17, with filling.
