// The texts that a caller can print.

import mend { Fate, WhyOpen, repair_and_fill }

fn refusal(distance: F64, hole_limit: F64) -> Text? {
  _ = repair_and_fill([], distance, hole_limit) catch e { return "{e}" }
  none
}

test "a refusal names the bad value" {
  expect refusal(-1.0, 1.0) == "the welding distance has to be finite and at least 0, not -1"
  expect refusal(0.01, -1.0) == "the hole limit has to be at least 0, not -1"
}

expect "{Fate.dropped(:covered)}" == "dropped, since other triangles cover it"

test "each reason for an open border has a text" {
  expect WhyOpen.all.map(reason => "{reason}") == [
    "it isn't a loop",
    "it's on a one-sided piece",
    "it's longer than the limit",
    "it's the outer rim of a flat piece",
    "it's an edge of a ring-shaped gap",
    "no allowed patch was found",
  ]
}
