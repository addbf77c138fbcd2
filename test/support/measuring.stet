// Times and memory, for the scripts in test/.

import unix { Process }

// The time since `start`, divided among `count` things.
pub fn nanoseconds_each(start: MonotonicTime, count: Int) -> F64 {
  (Clock.monotonic() - start).float_seconds() * 1e9 / F64(count)
}

pub fn microseconds_since(start: MonotonicTime) -> F64 {
  (Clock.monotonic() - start).float_seconds() * 1e6
}

// Returns the best of each of the times that a run gives, which leaves out the machine's own
// pauses. `time_run` is passed the run's number, from 0.
pub fn best_times<E>(runs: Int, time_run: fn(Int) -> List<F64> fails E) -> List<F64> {
  var best = time_run(0)
  for run in 1..runs {
    for at, time in time_run(run) { best[at] = min(best[at], time) }
  }

  best
}

// The best times of two things that are to be compared. A run times both, so that a slow spell
// doesn't fall on just one.
pub fn best_pair<E>(runs: Int, time_both: fn() -> (F64, F64) fails E) -> (F64, F64) {
  best = best_times(runs, _ => {
    (first, second) = time_both()
    [first, second]
  })

  (best[0], best[1])
}

// The most memory that this process has had so far.
pub fn peak_bytes() -> Int {
  :ok(_, _, peak) = Process.resource_usage() else panic("the peak memory can't be read")
  peak
}
