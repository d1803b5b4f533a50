# Notes

## Open questions
None.

## Rules that must always hold
1. No corner of my model moves farther than the welding distance, even along a chain of near neighbors.
2. Every triangle that I pass in is accounted for as kept, split or dropped with a reason, and every face that I get back comes from exactly one of them, or from one patch.
3. The mesh has no face that repeats a vertex, no face twice and no unused vertex.
4. A crack at a T-junction is closed, and a sound model comes back as it was, as long as vertices that should differ are more than the welding distance apart, and with these exceptions:
   - A model isn't sound if it has a hole, a neck or a loose triangle that's no wider than the distance, two faces with the same vertices, a corner that touches an edge, or a border within the distance of another surface. Thin faces and sharp rims are sound.
   - A crack can stay where rule 9 needs that, among slivers, between solids that README.md's limits take for a sharp rim, and on an edge that's too long for an F64 or shorter than about 1e-300.
5. Neighboring faces of a piece agree on their outward side, if the piece can be oriented. An edge where solids only touch doesn't make them one piece, even if holes leave it with just two faces. A report is never clean while two neighbors disagree.
6. A piece that can't be oriented is reported, and none of its faces is flipped.
7. The report lists every open edge and every overshared edge of the mesh that I get, and no others.
8. Solids that touch along an edge each come back facing outward, with their cracks closed, within README.md's limits.
9. Mending a solid whose only damage is missing triangles gives it no overshared edge, within README.md's limits.
10. Filling only adds faces. The vertices, the fates and the other faces are as without it, apart from which are flipped.
11. Filling never makes a defect: no new open edge, overshared edge, repeated face or one-sided piece. Every edge of a patch has exactly two faces, and they agree.
12. No hole longer than the limit is filled, and every border that's left has a true reason.
13. If I give a scrap size, every scrap goes, even from a sound model, and no other group loses a face.
14. A scrap size of 0 gives the same answers as giving none.
15. Solids and cavities that came in facing the right way aren't flipped because they touch each other, however the model is turned, within README.md's limits.

## Other rules
- Every vertex is one of the input's corners. A corner becomes a vertex unless an earlier vertex is within the distance, inclusive. Each corner then goes to its nearest vertex, or the earlier one in a tie.
- Faces come out in the order of their triangles, and vertices in the order of their first use before any flip. Of two duplicates, the earlier is kept.
- A triangle with a NaN or an infinity is dropped, and doesn't affect the others.
- T-junctions are measured after welding, and only against the triangles' own edges, not those that a split adds.
- Not every corner within the distance of an edge splits it. It does if the edge is beside a crack and the corner is on a border, if the two are on different surfaces and either is at a border, if the corner touches it to within rounding, if they're across a neck from each other, or if a trial shows that the split closes a crack or leaves fewer defects. Closed surfaces that only come near each other stay apart.
- The narrow part of a hole is closed as a crack, and in a solid that's thinner than the distance it can be stitched to the far side. Where that crowds an edge, the widest split there is the one that's left out. A corner that touches an edge always splits it, and an edge that came in overshared keeps its splits.
- Slivers among thin faces, or along an edge where solids touch, can rarely leave a defect, which is reported.
- A loose triangle that's no thicker than the distance collapses, even if its corners are far apart. If every triangle is dropped, the empty mesh has a clean report.
- Faces with the same vertices are duplicates whatever their windings, so a double-sided sheet becomes single.
- A face that's no thicker than the distance collapses if its middle corner is on a border and lands on one, and a tip that thin can be trimmed there, which may leave a split with one face. Within a sound surface, only a face with no area collapses. Thin faces also collapse where that removes a defect, and in a one-sided piece if it adds none.
- If a crack could be closed along either of two lips, as when a border runs just beside it, the narrower way is tried first.
- Only an edge with exactly two faces joins them into a piece. A solid still counts as closed if a fin or another solid shares one of its edges.
- A winding doesn't spread across an overshared edge. So a solid that such edges cut into several pieces, as when it has a wall in common with another, is treated as open sheets and isn't turned outward.
- A skin with no hole encloses its cavities however other solids touch it, along edges or with a wall in common. One with a hole encloses nothing. So if a hollow model's outer skin lacks even one triangle, and that hole isn't filled, its cavity is turned to face outward.
- A closed piece inside another keeps the winding of most of its area, and turns only if the outermost piece is turned. So it stays as it is in a skin that touching solids cut into several pieces, or in a space that such skins close off between them.
- A piece is inside another if each of its vertices, and a point within each of its faces, is inside or within the welding distance of the wall. If it's inside two that overlap, it follows the larger.
- Outward sides are decided on the filled mesh. Where a piece keeps the winding of most of its area, patches don't count.
- If an open piece's area is evenly divided between the windings, its first face decides.
- A flipped face keeps its first corner, and swaps the other two.
- Scraps go before outward sides are decided and holes are filled. So a scrap encloses nothing, and a patch adds nothing to a group's area. Nor does a duplicate.
- A scrap still takes part in welding and closing cracks. So a vertex that stays can be a scrap's corner, and an edge that it split stays split.
- A triangle that only repeats a scrap's faces is dropped as a scrap too, and not as a duplicate or as covered. So is a copy of a triangle that's dropped as a scrap.
- If closing cracks pinches a thin triangle into two groups, and just one is a scrap, the triangle is split into the faces that stay.
- No border visits a vertex twice, so holes that touch at a vertex are listed separately.
- A face that hangs in a hole by one corner isn't joined to the patch. If the two borders are flat, they stay open as a ring-shaped gap. If they're bent, the outer one is patched across the face.
- Where borders touch, filling takes the gaps between the faces as the holes, so it may divide the open edges into other borders than `repair` does. Bowls whose rims touch in a ring are each filled instead, if that gives at least as many holes, with less area.
- Flat pieces in one plane that touch at vertices all round a gap count as one sheet, so the gap is filled.
- A face is between two borders, so that they aren't a ring-shaped gap, if it lies along their plane, whatever piece it's in, and has its middle in the gap or reaches more than the distance into it. One that only passes through the plane isn't, and nor is a loose piece with a border of its own.
- A border that runs along another solid's edge is joined to it, and may then not be a loop. So it's no edge of a ring-shaped gap, and a loop inside it is filled.
- A patch isn't allowed if it would join pieces into a one-sided one. Of two holes that touch and want the same new edge, the one with fewer edges gets it.
- A patch face has no area if its height is within rounding of 0, so it may be thinner than the distance. A flat hole's patch avoids slivers where it can.
