// Compares the times of two ways to do a job.

// A busy machine can only slow a run down, so a way that seems too slow is tried again for this
// long.
const patience = 60s

// Logs the best time of each way, and says whether the first is at most `limit` times the second.
pub fn is_within<E>(
  name: Str,
  limit: Int,
  runs: Int,
  first: fn() fails E,
  second: fn() fails E,
) -> Bool fails E {
  var best_first = 24h, best_second = 24h
  var done = 0
  deadline = Clock.monotonic() + patience
  while done < runs or (best_first > best_second * limit and Clock.monotonic() < deadline) {
    done += 1
    start = Clock.monotonic()
    first()
    middle = Clock.monotonic()
    second()
    best_second = min(best_second, Clock.monotonic() - middle)
    best_first = min(best_first, middle - start)
  }

  Log.line("{name}: {best_first.micros()} us against {best_second.micros()} us")
  best_first <= best_second * limit
}
