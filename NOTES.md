# Notes

## Open questions
- Should every corner within the welding distance of an edge split it? That would damage sound models that have thin faces or sharp rims. So an edge is split if it's beside a crack and the corner is on a border, if the two are on different surfaces and either is at a border, if the corner touches it to within rounding, or if a trial shows that the split closes a crack or leaves fewer defects. Closed surfaces that only come near each other stay apart. That breaks rule 4 in two known ways:
  - If two solids share an edge, and both are cracked at the same place on it, each lip pairs with the other solid's. Unless the corner touches the edge, the crack stays, the report is clean, and one solid can be turned inside out. That happened in 14% of trials with two randomly cracked cubes.
  - Among thin faces, slivers in the cracks can still leave a hole or an overshared edge, which is reported. They did in 2 of 1,500 trials with a jittered cone.
- Is a hole that's partly narrower than the welding distance a crack? Its narrow part is closed as one, so rule 4 doesn't count such a model as sound. Among thin faces, where several borders run within the distance of each other, that can leave an overshared edge, which is reported. It did in about 1 of 1,000 trials with 5% of the faces missing, at distances from 10% to 95% of the smallest gap between vertices, and in 1 of 70 for a cone with 200 sides. A hole in a solid that's thinner than the distance can likewise be stitched to the far side.
- Is a closed piece inside another a cavity or a solid? Only its winding can say, so it keeps the winding of most of its area, and turns only if the outermost piece was inside out. If the windings are random, so is that choice.
- Can an open piece enclose a cavity? It's taken not to. So if a hollow model's outer skin lacks even one triangle, its cavity is turned to face outward. Counting a nearly closed piece as closed would save the cavity, but would leave an inside-out solid in a room unturned.
- Should a winding spread across an overshared edge? It doesn't, so a solid that such edges cut into several pieces is treated as open sheets, and isn't turned outward. Two cubes that share a side are an example. The alternative is to pair the faces by their angles round the edge.
- Is a loose triangle that's no thicker than the distance a sound model? It collapses, even if its corners are far apart. And if every triangle is dropped, the empty mesh has a clean report.
- Are two faces with the same vertices and opposite windings duplicates? They're taken to be, since windings can't be trusted. So a double-sided sheet becomes a single one.

## Rules that must always hold
1. No corner of my model moves farther than the welding distance, even along a chain of near neighbors.
2. Every triangle that I pass in is accounted for as kept, split or dropped with a reason, and every face that I get back comes from exactly one of them.
3. The mesh has no face that repeats a vertex, no face twice and no unused vertex.
4. A crack at a T-junction is closed, and a sound model comes back as it was, as long as vertices that should differ are more than the welding distance apart.
5. Neighboring faces of a piece agree on their outward side, if the piece can be oriented.
6. A piece that can't be oriented is reported, and none of its faces is flipped.
7. The report lists every open edge and every overshared edge of the mesh that I get, and no others.

## Other rules
- Every vertex is one of the input's corners. A corner becomes a vertex unless an earlier vertex is within the distance, inclusive. Each corner then goes to its nearest vertex, or the earlier one in a tie.
- Faces come out in the order of their triangles, and vertices in the order of their first use before any flip. Of two duplicates, the earlier is kept.
- A triangle with a NaN or an infinity is dropped, and doesn't affect the others.
- T-junctions are measured after welding, and only against the triangles' own edges, not those that a split adds.
- A face that's no thicker than the distance collapses if its middle corner is on a border and lands on one, and a tip that thin can be trimmed there, which may leave a split with one face. Within a sound surface, only a face with no area collapses. Thin faces also collapse where that removes a defect, and in a one-sided piece if it adds none.
- If a crack could be closed along either of two lips, as when a border runs just beside it, the narrower way is tried first.
- Only an edge with exactly two faces joins them into a piece. A solid still counts as closed if a fin or another solid shares one of its edges.
- A piece is inside another only if a point within each of its faces, and one beside each of its vertices, is inside. One that sticks out is a solid of its own. If it's inside two that overlap, it follows the larger.
- A crack can be missed on an edge that's too long for an F64, or shorter than about 1e-300.
- If an open piece's area is evenly divided between the windings, its first face decides.
- A flipped face keeps its first corner, and swaps the other two.
- No border visits a vertex twice, so holes that touch at a vertex are listed separately.
