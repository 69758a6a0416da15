// Compares the times of two ways to do a job.

// A busy machine can only slow a run down, so a way that seems too slow gets this many more tries.
const extra_runs = 5

// Logs the best time of each way, and says whether the first is at most `limit` times the second.
pub fn is_within<E>(
  name: Str,
  limit: Int,
  runs: Int,
  first: fn() fails E,
  second: fn() fails E,
) -> Bool fails E {
  var best_first = 24h, best_second = 24h
  for run in 0..runs + extra_runs {
    if run >= runs and best_first <= best_second * limit { break }
    start = Clock.monotonic()
    first()
    middle = Clock.monotonic()
    second()
    best_second = min(best_second, Clock.monotonic() - middle)
    best_first = min(best_first, middle - start)
  }

  Log.line("{name}: {best_first.micros()} us against {best_second.micros()} us")
  best_first <= best_second * limit
}
