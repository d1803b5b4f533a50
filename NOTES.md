# Notes

## Rules that must always hold
1. No corner of my model moves farther than the welding distance, even along a chain of near neighbors.
2. Every triangle that I pass in is accounted for as kept, split or dropped with a reason, and every face that I get back comes from exactly one of them.
3. The mesh has no collapsed face, no face twice and no unused vertex.
4. A crack at a T-junction is closed without losing or adding surface, and a model that was sound comes back as it was.
5. Neighboring faces of a piece agree on their outward side.
6. A piece that can't be oriented is reported, and none of its faces is flipped.
7. The report lists every open edge and every overshared edge of the mesh that I get, and no others.
