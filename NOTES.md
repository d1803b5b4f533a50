# Notes

## Open questions
None.

## Rules that must always hold
1. No corner of my model moves farther than the welding distance, even along a chain of near neighbors.
2. Every triangle that I pass in is accounted for as kept, split or dropped with a reason, and every face that I get back comes from exactly one of them, or from one patch.
3. The mesh has no face that repeats a vertex, no face twice and no unused vertex.
4. A crack at a T-junction is closed, even where solids touch, and a sound model comes back as it was. That needs vertices that should differ to be more than the welding distance apart, and has these exceptions:
   - A model isn't sound if it has a hole, a neck or a loose triangle that's no wider than the distance, two faces with the same vertices, a corner that touches an edge, or a border within the distance of another surface. Thin faces and sharp rims are sound.
   - A crack can stay where rule 5 needs that, among slivers, between solids that README.md's limits take for a sharp rim, and on an edge that's too long for an F64 or shorter than about 1e-300.
5. Mending a solid whose only damage is missing triangles gives it no overshared edge, within README.md's limits.
6. Neighboring faces agree on their outward side, except where solids only touch, or in a piece that can't be oriented. Such a piece is reported, and none of its faces is flipped.
7. Touching doesn't turn a solid or a cavity the wrong way, however the model is rotated, within README.md's limits. Solids that touch along an edge each come back facing outward, and that edge doesn't make them one piece, even if holes leave it with just two faces.
8. The report lists every open edge and every overshared edge of the mesh that I get, and no others. It's never clean while two neighbors disagree.
9. Filling only adds faces, and never a defect. The vertices, the fates and the other faces are as without it, apart from which are flipped. Every edge of a patch has exactly two faces, which agree, and no piece becomes one-sided.
10. No hole longer than the limit is filled, and every border that's left has a true reason.
11. If I give a scrap size, every scrap goes, even from a sound model, and no other group loses a face.

## Other rules
### Welding
- A corner becomes a vertex unless an earlier vertex is within the distance, inclusive. A corner that's equally near two vertices goes to the earlier.
- Faces come out in the order of their triangles, and vertices in the order of their first use before any flip.
- A triangle with a NaN or an infinity doesn't affect the others.

### Cracks
- T-junctions are measured after welding, and only against the triangles' own edges, not those that a split adds.
- Not every corner within the distance of an edge splits it. It does if the edge is beside a crack and the corner is on a border, if the two are on different surfaces and either is at a border, if the corner touches it to within rounding, if they're across a neck from each other, or if a trial shows that the split closes a crack or leaves fewer defects.
- In a solid that's thinner than the distance, the narrow part of a hole can be stitched to the far side. Where closing a hole crowds an edge, the widest split there is the one that's left out. An edge that came in overshared keeps its splits.
- A face that's no thicker than the distance collapses if its middle corner is on a border and lands on one, and a tip that thin can be trimmed there, which may leave a split with one face. Within a sound surface, only a face with no area collapses. Thin faces also collapse where that removes a defect, and in a one-sided piece if it adds none.
- If a crack could be closed along either of two lips, as when a border runs just beside it, the narrower way is tried first.

### Scraps
- A scrap encloses nothing, since it goes before outward sides are decided.
- A duplicate adds nothing to a group's area.
- A triangle that only a scrap's faces cover is dropped as a scrap too, and not as covered.
- If closing cracks pinches a thin triangle into two groups, and just one is a scrap, the triangle is split into the faces that stay.

### Outward sides
- A solid still counts as closed if a fin or another solid shares one of its edges.
- A closed piece inside others is turned only if the outermost piece is. So it isn't turned in a skin that touching solids cut into several pieces, or in a space that such skins close off between them.
- A piece is inside another if each of its vertices, and a point within each of its faces, is inside or within the welding distance of the wall. If it's inside two that overlap, it follows the larger.
- If an open piece's area is evenly divided between the windings, its first face decides.
- A flipped face keeps its first corner, and swaps the other two.

### Borders and filling
- Holes that touch at a vertex are listed separately.
- Where borders touch, filling takes the gaps between the faces as the holes, so it may divide the open edges into other borders than `repair` does. Bowls whose rims touch in a ring are each filled instead, if that gives at least as many holes, with less area.
- If a face hangs by one corner in a bent hole, the hole is patched across it.
- Flat pieces in one plane that touch at vertices all round a gap count as one sheet, so the gap is filled.
- A face reaches into a ring-shaped gap if it has its middle there or goes in by more than the distance, whatever piece it's in. One that only passes through the gap's plane isn't between the borders, and nor is a loose piece with a border of its own.
- A border that runs along another solid's edge is joined to it, and may then not be a loop. So it's no edge of a ring-shaped gap, and a loop inside it is filled.
- A patch isn't allowed if it would join pieces into a one-sided one. Of two holes that touch and want the same new edge, the one with fewer edges gets it.
- A patch face has no area if its height is within rounding of 0, so it may be thinner than the distance. A flat hole's patch avoids slivers where it can.
