// Times a model against an ordinary one of the same size, so the machine's speed doesn't matter.

import mend { Mended, Triangle }

// A busy machine can spoil one try.
const tries = 3

// Whether repair takes less than `max_ratio` times as long on `soup` as on `usual`. Each result
// goes to `check` with its triangles, after the clock has stopped.
pub fn is_quick(
  name: Str,
  soup: [Triangle],
  usual: [Triangle],
  weld_distance: F64,
  max_ratio: F64,
  check: fn([Triangle], Mended),
) -> Bool {
  for _ in 0..tries {
    seconds = seconds_for(soup, weld_distance, check)
    usual_seconds = seconds_for(usual, weld_distance, check)
    Console.print("{name}: {seconds.to_fixed(2)} s, against {usual_seconds.to_fixed(2)} s")
    if seconds < max_ratio * usual_seconds { return true }
  }

  false
}

fn seconds_for(soup: [Triangle], weld_distance: F64, check: fn([Triangle], Mended)) -> F64 {
  start = Clock.monotonic()
  mended = mend.repair(soup, weld_distance)
  seconds = (Clock.monotonic() - start).float_seconds()
  check(soup, mended)
  seconds
}
