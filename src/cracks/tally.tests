test "edges are counted as faces come and go, and a copy of a face changes nothing" {
  var tally = Tally()
  tally.add([[0, 1, 2], [1, 0, 3], [2, 1, 0]])
  expect (tally.open, tally.overshared, tally.face_count((0, 1))) == (4, 0, 2)

  tally.add([[0, 1, 4]])
  tally.remove([[0, 1, 2]])
  expect (tally.open, tally.overshared, tally.face_count((0, 1))) == (6, 1, 3)

  tally.remove([[2, 1, 0], [1, 0, 3]])
  expect (tally.open, tally.overshared, tally.face_count((0, 2))) == (3, 0, 0)
}
