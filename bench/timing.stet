// Compares the times of two ways to do a job. They take turns, so that both meet the same noise.

// A busy machine can only slow a run down, so a way that seems too slow is tried again for this
// long.
const patience = 60s

pub data BestTimes { first: Duration = 24h, second: Duration = 24h }

pub fn best_of<E>(runs: Int, first: fn() fails E, second: fn() fails E) -> BestTimes fails E {
  var best = BestTimes {}
  for _ in 0..runs { best.run_again(first, second) }
  best
}

// Logs the best time of each way, and says whether the first is at most `limit` times the second.
pub fn is_within<E>(
  name: Str,
  limit: Int,
  runs: Int,
  first: fn() fails E,
  second: fn() fails E,
) -> Bool fails E {
  deadline = Clock.monotonic() + patience
  var best = best_of(runs, first, second)
  while best.first > best.second * limit and Clock.monotonic() < deadline {
    best.run_again(first, second)
  }

  Log.line("{name}: {best.first.micros()} us against {best.second.micros()} us")
  best.first <= best.second * limit
}

fn BestTimes.run_again<E>(edit self, first: fn() fails E, second: fn() fails E) fails E {
  start = Clock.monotonic()
  first()
  middle = Clock.monotonic()
  second()
  @second = min(@second, Clock.monotonic() - middle)
  @first = min(@first, middle - start)
}
