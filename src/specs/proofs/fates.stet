// Why each fate is true when it's recorded, and stays so.

part of fates

pub proof fn stay_true(before: Ledger, after: Ledger, welding: Welding, reach: F64) {
  require are_true(before, welding, reach), after.follows(before)
  claim every triangle in 0..before.fates.size { is_true(triangle, after, welding, reach) }
}

pub proof fn hold_for_a_copy(
  triangle: Size,
  original: Size,
  account: Ledger,
  welding: Welding,
  reach: F64,
) {
  require original < triangle < account.fates.size, is_true(original, account, welding, reach)
  require account.fates[original] is :dropped(_), account.fates[triangle] == account.fates[original]
  require welding.whole(triangle) is some(whole)
    and welding.whole(original) is some(same)
    and repeats(whole, same)
    and not is_collapsed(whole)
  claim is_true(triangle, account, welding, reach)
}

pub proof fn hold_for_a_split(
  triangle: Size,
  whole: Face,
  parts: List<Face>,
  account: Ledger,
  welding: Welding,
  reach: F64,
) {
  require welding.whole(triangle) == whole, divides(whole, parts, welding.vertices, reach)
  require account.has_split(triangle, parts)
  claim is_true(triangle, account, welding, reach)
}
