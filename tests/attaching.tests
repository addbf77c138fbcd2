// Devices that join a guest, or move from one guest to another.

import ../guard { Guard }
import ../revoke { Device, Driver, Options, Report }
import ../simulator { Simulator }
import ./rig { Blocking, Rig, geometry, released }

test "a device's register doesn't attach it before it has answered" {
  unit = Simulator(geometry, first_completion: 6, device_completions: [7, 0, 5])
  with Guard = take unit {
    var driver = Driver()
    driver.attach(0, Device(u16(each(0..3))))
    for _ in 0..2 { expect driver.poll(Clock.monotonic()) == Report {} }
  }
}

test "a device that moves to another guest brings no permissions with it" {
  var rig = Rig()
  rig.grant(0, 1)
  expect rig.unit.start_transfer(1, 1, :read_write)
  rig.detach(1)
  expect not rig.unit.start_transfer(1, 1, :read_write)
  expect rig.run(1ms).events == [:detached(1)]
  rig.driver.attach(1, 1)
  expect rig.run(1ms).events == [:attached(1)]
  expect not rig.unit.start_transfer(1, 1, :read_write)
}

test "a device that's attached during a batch can't pick up its pages" {
  var rig = Rig(Options { max_delay: 0s })
  rig.detach(1)
  expect rig.run(1ms).events == [:detached(1)]
  rig.use_and_revoke(0, [1])
  rig.unit.is_stalled = true
  expect rig.run(1ms) == Report {}
  rig.driver.attach(0, 1)
  expect rig.run(1ms) == Report {} and not rig.unit.start_transfer(1, 1, :read_write)
  rig.unit.is_stalled = false
  expect rig.run(1ms) == Report { reusable: released(0, [1]), events: [:attached(1)] }
}

test "a device that's being attached holds up new batches, and not earlier ones" {
  var rig = Rig(Options { max_delay: 0s })
  rig.detach(1)
  expect rig.run(1ms).events == [:detached(1)]
  rig.unit.set_health(1, :silent)
  rig.use_and_revoke(0, [1])
  expect rig.poll() == Report {}
  rig.driver.attach(0, 1)
  rig.use_and_revoke(0, [2])
  expect rig.run(1ms) == Report { reusable: released(0, [1]) }
  rig.recover(1)
  expect rig.run(1ms) == Report { reusable: released(0, [2]), events: [:attached(1)] }
}

test "a late answer to an earlier guest's marker doesn't attach a device" {
  var rig = Rig(Options { timeout: 1ms })
  rig.unit.set_health(1, :silent)
  rig.use_and_revoke(0, [1])
  expect rig.run(2ms).events == [:timed_out(1), :detached(1)]
  rig.driver.attach(1, 1)
  expect rig.run(100us) == Report {}

  // It carries out the old batch's invalidation and marker, but not the new flush.
  rig.recover(1)
  for _ in 0..2 { rig.unit.step_device(1) }
  expect rig.poll() == Report {}
  expect rig.step() == Report { events: [:attached(1)] }
}

test "a device that confirmed its flush before it was blocked is still never let in" {
  var rig = Rig.roomy()
  rig.grant(0, 1)
  rig.driver.attach(0, 3)
  expect rig.step() == Report {}
  rig.unit.settle()
  rig.block(3, each(Blocking.all))
  expect not rig.unit.start_transfer(3, 1, :read_only)
  events = rig.run(1ms).events
  expect events.has(:detached(3)) and not events.has(:attached(3))
  expect not rig.unit.start_transfer(3, 1, :read_only)
}

test "a device that times out while it's being attached can go to another guest later" {
  var rig = Rig.with_two_devices(Options { timeout: 1ms })
  rig.unit.set_health(2, :silent)
  rig.driver.attach(0, 2)
  rig.grant(0, 1)
  rig.revoke(0, 1)
  expect rig.steps(101) == Report {} and rig.step() == Report { events: [:timed_out(2)] }
  expect rig.step() == Report { reusable: released(0, [1]), events: [:detached(2)] }
  expect rig.steps(97) == Report {}
  rig.recover(2)
  rig.driver.attach(1, 2)
  expect rig.step() == Report {} and rig.step() == Report { events: [:attached(2)] }
}
