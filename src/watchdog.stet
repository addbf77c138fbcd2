// Times a wait for the hardware. It only ever gives grounds to act or to report: nothing that it
// returns is evidence that a permission is gone.

pub type Watchdog = idle | waiting(MonotonicTime) | fired

// Starts the wait if it hasn't started. Returns true once, when the wait has lasted for `timeout`.
// The call that starts it never does, so the hardware always gets until the next poll.
pub fn Watchdog.fires(edit self, now: MonotonicTime, timeout: Duration) -> Bool {
  claim result == (old self is :waiting(since) and now - since >= timeout)

  match self {
    :idle => self = :waiting(now)
    :waiting(since) if now - since >= timeout => {
      self = :fired
      return true
    }
    :waiting(_) | :fired => {}
  }

  false
}
