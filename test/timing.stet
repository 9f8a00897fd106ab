// The timer that the scripts share.

// Returns the best time of three runs, since a busy machine can hold up any one of them. Each run
// says whether its answer was right.
pub fn best_of_three(passes: fn() -> Bool) -> Duration {
  var times = [0s; 3]
  for edit taken in times {
    start = Clock.monotonic()
    if not passes() { panic("the answer was wrong") }
    taken = Clock.monotonic() - start
  }

  min(times[0], min(times[1], times[2]))
}
