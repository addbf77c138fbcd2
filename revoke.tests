// Granting, revoking and refusals, and the tests that look at the driver's private fields. tests/
// has a file for each other subject.

import random
import ./guard { Geometry }
import ./simulator { Simulator }
import ./tests/rig { Rig, geometry, released }

expect Options {} == Options {
  batch_size: 512,
  max_delay: 100us,
  max_backlog: 65_536,
  timeout: 100ms,
  costs: Costs { range: 16, bystander: 1, flush: 1024 },
}

test "revoked pages come back in one batch, and only then can go to another guest" {
  var rig = Rig()
  rig.use_and_revoke(0, [9, 3, 700])
  expect rig.grant(1, 9) fails :page_in_use(9)
  expect rig.driver.backlog(0) == 3 and not rig.driver.is_idle()
  expect rig.run(1ms) == Report { reusable: released(0, [3, 9, 700]) }
  expect rig.driver.backlog(0) == 0 and rig.driver.is_idle()
  rig.grant(1, 9)
  expect rig.unit.start_transfer(2, 9, :read_write)
    and not rig.unit.start_transfer(0, 9, :read_only)
}

test "a guest owns a page from its grant until it's reported" {
  var rig = Rig()
  for page in [Page(1), 2] { rig.grant(0, page) }
  rig.grant(1, 3)
  rig.revoke(0, 1)
  expect rig.driver.owned(0) == 2 and rig.driver.owned(1) == 1
  expect rig.run(1ms).reusable == released(0, [1])
  expect rig.driver.owned(0) == 1 and rig.driver.owned(1) == 1
  expect rig.driver.owned(2) fails :no_such_guest(2)
}

test "a grant allows just the access that was asked for, to just that guest" {
  var rig = Rig()
  access = each(Access.all)
  with Guard = edit rig.unit { rig.driver.grant(0, 5, access) }
  expect rig.unit.start_transfer(0, 5, :read_only)
  expect rig.unit.start_transfer(0, 5, :read_write) == (access == :read_write)
  expect not rig.unit.start_transfer(2, 5, :read_only)
}

test "a page that's granted again has only its new access" {
  var rig = Rig()
  rig.use_and_revoke(0, [5])
  expect rig.run(1ms).reusable == released(0, [5])
  with Guard = edit rig.unit { rig.driver.grant(0, 5, :read_only) }
  expect not rig.unit.start_transfer(0, 5, :read_write)
  expect rig.unit.start_transfer(0, 5, :read_only)
}

test "the ring and each register may start anywhere" {
  // Device 1's first number is one that a count from either other register would soon wait for.
  registers: [u32; 3] = [0xffff_ffff, each(u32(1), 2, 7, 8), 0x8000_0000]
  unit = Simulator(geometry, first_completion: 6, registers, first_slot: u32(each(0..8)))
  var rig = Rig.on(unit)
  rig.unit.set_health(1, :silent)
  rig.use_and_revoke(0, [4])
  expect rig.run(1ms) == Report {}
  rig.recover(1)
  expect rig.run(1ms) == Report { reusable: released(0, [4]) }
}

test "a caller can't queue commands without limit behind a stalled guard" (seed: Int) {
  max_backlog = 3
  var rig = Rig(Options { max_backlog, batch_size: 1, timeout: 100us }), rng = random.new(seed)
  commands_before = rig.unit.commands_run
  rig.unit.is_stalled = true
  for page in 0..300 {
    guest = Guest(u16(rng.below(geometry.guests)))
    device = Device(u16(rng.below(geometry.devices)))
    rig.grant(guest, u32(page * 50))
    with Guard = edit rig.unit {
      match rng.below(3) {
        0 => rig.driver.attach(guest, device) catch :device_in_use(_) {}
        1 => rig.driver.detach(device) catch :device_not_attached(_) {}
        else => rig.driver.revoke(guest, u32(page * 50)) catch :backlog_full(_) {}
      }
    }

    expect rig.step().reusable.is_empty()
  }

  // Count what was queued, by running just that.
  rig.unit.is_stalled = false
  with Guard = edit rig.unit { rig.driver.ring.submit() }
  while rig.unit.step_guard() {
    with Guard = edit rig.unit {
      _ = rig.driver.ring.observe(rig.now, 1h)
      rig.driver.ring.submit()
    }
  }

  // Each cache can be owed one batch and its marker, and attaching a device takes three commands.
  caches = geometry.guests + geometry.devices
  expect rig.driver.ring.last_confirmed() == rig.driver.ring.last_issued()
  expect rig.unit.commands_run - commands_before
    <= caches * (max_backlog + 1) + 3 * geometry.devices
}

test "a device that keeps asking for a page can't fetch it back from the guard" {
  var rig = Rig(Options { max_delay: 0s })
  rig.use_and_revoke(0, [1])
  expect rig.poll() == Report {}
  while rig.unit.step_guard() {
    rig.unit.step_device(0)
    _ = rig.unit.start_transfer(0, 1, :read_write)
  }

  expect rig.run(1ms) == Report { reusable: released(0, [1]) }
}

test "one poll serves many guests, and many devices of one guest" {
  count = 100
  var unit =
    Simulator(Geometry { pages: count, guests: count, devices: count, ring_slots: 1 << 14 })
  var driver = with Guard = edit unit { Driver(Options { max_delay: 0s }) }
  var rig = Rig { unit, driver, now: Clock.monotonic() }
  for index in 0..count { rig.driver.attach(0, Device(u16(index))) }
  expect rig.run(20us).events == List.filled_by(count, index => Event.attached(Device(u16(index))))

  for index in 0..count {
    rig.grant(Guest(u16(index)), u32(index))
    rig.revoke(Guest(u16(index)), u32(index))
  }

  expect rig.run(20us).reusable
    == List.filled_by(count, index => Reusable { guest: Guest(u16(index)), pages: [u32(index)] })
}

test "a guest is polled once, however often regrants have left it with nothing to do" {
  var rig = Rig.roomy()
  rig.grant(0, 1)
  for _ in 0..3 {
    rig.revoke(0, 1)
    rig.regrant(0, 1)
  }

  expect rig.driver.busy == [0]
}

test "a caller's mistakes are refused" with Guard = Simulator(geometry) {
  var driver = Driver()
  expect driver.grant(2, 0, :read_only) fails :no_such_guest(2)
  expect driver.grant(0, 1 << 14, :read_only) fails :no_such_page(16_384)
  expect driver.revoke(0, 0) fails :page_not_granted(0)
  driver.grant(0, 0, :read_only)
  expect driver.grant(0, 0, :read_write) fails :page_in_use(0)
  expect driver.revoke(1, 0) fails :page_not_granted(0)
  driver.revoke(0, 0)
  expect driver.revoke(0, 0) fails :page_not_granted(0)
  expect driver.attach(2, 0) fails :no_such_guest(2)
  expect driver.attach(0, 3) fails :no_such_device(3)
  expect driver.detach(0) fails :device_not_attached(0)
  driver.attach(0, 0)
  expect driver.attach(1, 0) fails :device_in_use(0)
}

fn refusal_text(call: fn() fails Refusal) -> Text {
  call() catch refusal { return "{refusal}" }
  panic("the call was accepted")
}

test "each refusal says what's wrong" {
  var rig = Rig.with_two_devices(Options { max_backlog: 1 })
  for page in [Page(1), 2] { rig.grant(0, page) }
  rig.revoke(0, 1)
  expect refusal_text(() => rig.grant(2, 5000)) == "the guard has no guest 2"
  expect refusal_text(() => rig.revoke(0, 5000)) == "the guard has no page 5000"
  expect refusal_text(() => rig.revoke(0, 3)) == "page 3 isn't granted to that guest"
  expect refusal_text(() => rig.revoke(0, 2))
    == "guest 0 has max_backlog pages waiting, so poll and try again"
  expect refusal_text(() => rig.grant(0, 1)) == "page 1 is granted, or isn't reusable yet"
  expect refusal_text(() => rig.driver.attach(2, 4)) == "the guard has no guest 2"
  expect refusal_text(() => rig.driver.attach(1, 0))
    == "device 0 is attached, or hasn't drained yet"
  expect refusal_text(() => rig.detach(4)) == "the guard has no device 4"
  expect refusal_text(() => rig.detach(3)) == "device 3 isn't attached"
  expect refusal_text(() => rig.regrant(0, 2)) == "page 2 isn't in that guest's backlog"
  expect rig.step() == Report {}
  expect refusal_text(() => rig.regrant(0, 1))
    == "page 1 has been sent in a batch, and will be reported as reusable"
  rig.shut_down(0)
  expect refusal_text(() => rig.regrant(0, 1)) == "guest 0 is shutting down"
}
