test "flipping gives the edges of the flipped faces" (flipped: [Bool; 4]) {
  var faces: List<Face> = [[0, 1, 2], [2, 1, 3], [1, 2, 4], [4, 3, 2]]
  var edges = Edges(faces, 5)
  edges.flip(flipped)
  mesh.flip(edit faces, flipped)
  fresh = Edges(faces, 5)
  expect edges.sides == fresh.sides
    and edges.starts == fresh.starts
    and edges.by_face == fresh.by_face
}
