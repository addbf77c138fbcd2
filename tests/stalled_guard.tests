// A guard that stops working through its ring.

import ../revoke { Options, Page, Report }
import ./rig { Rig, released }

test "a stalled guard is reported, and releases nothing" {
  var rig = Rig(Options { timeout: 1ms })
  rig.use_and_revoke(0, [1])
  rig.unit.is_stalled = true
  expect rig.run(50ms) == Report { events: [:guard_stalled] }
  rig.unit.is_stalled = false
  expect rig.run(1ms) == Report { reusable: released(0, [1]) }
}

test "the guard's time is the caller's timeout, however many guests are waiting" {
  var rig = Rig(Options { max_delay: 0s, timeout: 1ms })
  rig.unit.is_stalled = true
  rig.use_and_revoke(0, [1])
  rig.use_and_revoke(1, [2])
  expect rig.poll() == Report {} and rig.run(1ms) == Report {}
  expect rig.poll() == Report { events: [:guard_stalled] }
}

test "a silent device times out while the guard is stalled on a later batch" {
  var rig = Rig(Options { max_delay: 0s, timeout: 1ms })
  rig.unit.set_health(1, :silent)
  rig.use_and_revoke(0, [1])
  expect rig.run(100us) == Report {}
  rig.unit.is_stalled = true
  rig.use_and_revoke(0, [2])
  expect rig.run(1ms).events == [:timed_out(1)]

  // It has drained, but the second batch's commands for it are still queued. Later pages gather.
  rig.use_and_revoke(0, [3])
  expect rig.run(100us) == Report { events: [:guard_stalled] }
  rig.use_and_revoke(0, [4])
  expect rig.run(100us) == Report {}
  rig.unit.is_stalled = false
  expect rig.run(1ms) == Report {
    reusable: released(0, [1]) + released(0, [2]) + released(0, [3, 4]),
    events: [:detached(1)],
  }
}

test "a device isn't detached until the guard has passed on its commands" {
  var rig = Rig(Options { max_delay: 0s })
  rig.unit.is_stalled = true
  rig.use_and_revoke(0, [1])
  expect rig.run(1ms) == Report {}
  rig.detach(1)
  expect rig.run(1ms) == Report {} and rig.driver.attach(1, 1) fails :device_in_use(1)
  rig.unit.is_stalled = false
  expect rig.run(1ms) == Report { reusable: released(0, [1]), events: [:detached(1)] }
}

test "a drained device holds an earlier batch until the guard has passed on a later one" {
  var rig = Rig.with_two_devices()
  for page in [Page(1), 2] { rig.grant(0, page) }
  expect rig.unit.start_transfer(0, 1, :read_write)
  rig.unit.set_health(0, :silent)
  rig.revoke(0, 1)
  expect rig.steps(20) == Report {}
  rig.unit.is_stalled = true
  rig.revoke(0, 2)
  expect rig.steps(20) == Report {}
  rig.detach(0)
  expect rig.run(250ms) == Report { events: [:guard_stalled] } and rig.driver.backlog(0) == 2
  rig.unit.is_stalled = false
  expect rig.step()
    == Report { reusable: released(0, [1]) + released(0, [2]), events: [:detached(0)] }
}
