import vectors { vec3 }

// The origin, and then the points at `unit` along x, y, z, -x and -y.
fn star(unit: F64) -> List<Point> {
  (x, y, z) = (vec3(unit, 0.0, 0.0), vec3(0.0, unit, 0.0), vec3(0.0, 0.0, unit))
  [vec3(0.0, 0.0, 0.0), x, y, z, -x, -y]
}

test "an edge joins faces into a group, and a vertex doesn't" {
  faces: List<Face> = [[0, 1, 2], [0, 4, 5], [0, 1, 3]]
  expect find(faces, star(1.0), 0.5) == [false, false, false]
  expect find(faces, star(1.0), each(0.51, 1.0)) == [false, true, false]
  expect find(faces, star(1.0), 1.01) == [true, true, true]
}

test "an overshared edge joins all of its faces" {
  faces: List<Face> = [[0, 1, 2], [0, 1, 3], [0, 1, 5]]
  expect find(faces, star(1.0), 1.5) == [false, false, false]
  expect find(faces, star(1.0), 1.51) == [true, true, true]
}

test "an area that's too large for a float is never a scrap's, and one that's too small is" {
  faces: List<Face> = [[1, 2, 3], [2, 4, 3]]
  expect find(faces, star(each(1.2e154, 1e200, F64.max_value())), F64.max_value()) == [false, false]
  expect find(faces, star(1e-200), 5e-324) == [true, true]
}

test "a triangle that's pinched into two groups loses only the small one" {
  vertices = star(1.0) + [vec3(-9.0, -9.0, 0.0)]
  var account = Ledger()
  account.split([[0, 1, 2], [0, 4, 6]])
  account.keep([0, 1, 2])
  account.keep([0, 4, 6])
  rest = drop(account, Welding { vertices, wholes: [[1, 2, 6], [0, 1, 2], [0, 4, 6]] }, 1.0)
  expect rest.fates == [:split([0]), :dropped(:scrap), :dropped(:duplicate_of(0))]
  expect rest.faces == [[0, 4, 6]] and rest.sources == [0]
}
