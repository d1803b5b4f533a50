test "a face that repeats a vertex is dropped" {
  var ledger = Ledger()
  ledger.keep(each([1, 1, 2], [1, 2, 1], [2, 1, 1], [1, 1, 1]))
  expect ledger.fates == [:dropped(:collapsed)] and ledger.faces.is_empty()
}

test "a duplicate in either winding names the triangle that it repeats" {
  var ledger = Ledger()
  ledger.drop(:not_finite)
  ledger.keep([1, 2, 3])
  ledger.keep(each([1, 2, 3], [2, 3, 1], [3, 1, 2], [3, 2, 1], [2, 1, 3], [1, 3, 2]))
  expect ledger.fates == [:dropped(:not_finite), :kept(0), :dropped(:duplicate_of(1))]
  expect ledger.sources == [1]
}

test "a split adds only the parts that are new" {
  var ledger = Ledger()
  ledger.keep([0, 1, 2])
  ledger.split([[0, 2, 3], [2, 1, 0], [0, 3, 4]])
  ledger.split([[0, 1, 2], [0, 2, 3]])
  ledger.split([])
  expect ledger.fates == [:kept(0), :split([1, 2]), :dropped(:covered), :dropped(:collapsed)]
  expect ledger.sources == [0, 1, 1]
}
