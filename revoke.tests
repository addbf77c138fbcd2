import random
import ./guard { Geometry }
import ./simulator { Simulator }
import ./tests/rig { Rig, geometry, released }

expect Options {} == Options {
  batch_size: 512,
  max_delay: 100us,
  max_backlog: 65_536,
  timeout: 100ms,
  costs: Costs { range: 16, bystander: 1, flush: 1024 },
}

test "revoked pages come back in one batch, and only then can go to another guest" {
  var rig = Rig()
  rig.use_and_revoke(0, [9, 3, 700])
  expect rig.grant(1, 9) fails :page_in_use(9)
  expect rig.driver.backlog(0) == 3 and not rig.driver.is_idle()
  expect rig.run(1ms) == Report { reusable: released(0, [3, 9, 700]) }
  expect rig.driver.backlog(0) == 0 and rig.driver.is_idle()
  rig.grant(1, 9)
  expect rig.unit.start_transfer(2, 9, :read_write)
    and not rig.unit.start_transfer(0, 9, :read_only)
}

test "a guest owns a page from its grant until it's reported" {
  var rig = Rig()
  for page in [Page(1), 2] { rig.grant(0, page) }
  rig.grant(1, 3)
  rig.revoke(0, 1)
  expect rig.driver.owned(0) == 2 and rig.driver.owned(1) == 1
  expect rig.run(1ms).reusable == released(0, [1])
  expect rig.driver.owned(0) == 1 and rig.driver.owned(1) == 1
  expect rig.driver.owned(2) fails :no_such_guest(2)
}

test "a grant allows just the access that was asked for, to just that guest" {
  var rig = Rig()
  access = each(Access.all)
  with Guard = edit rig.unit { rig.driver.grant(0, 5, access) }
  expect rig.unit.start_transfer(0, 5, :read_only)
  expect rig.unit.start_transfer(0, 5, :read_write) == (access == :read_write)
  expect not rig.unit.start_transfer(2, 5, :read_only)
}

test "a page that's granted again has only its new access" {
  var rig = Rig()
  rig.use_and_revoke(0, [5])
  expect rig.run(1ms).reusable == released(0, [5])
  with Guard = edit rig.unit { rig.driver.grant(0, 5, :read_only) }
  expect not rig.unit.start_transfer(0, 5, :read_write)
  expect rig.unit.start_transfer(0, 5, :read_only)
}

test "the ring and each register may start anywhere" {
  // Device 1's first number is one that a count from either other register would soon wait for.
  registers: [u32; 3] = [0xffff_ffff, each(u32(1), 2, 7, 8), 0x8000_0000]
  unit = Simulator(geometry, first_completion: 6, registers, first_slot: u32(each(0..8)))
  var rig = Rig.on(unit)
  rig.unit.set_health(1, :silent)
  rig.use_and_revoke(0, [4])
  expect rig.run(1ms) == Report {}
  rig.unit.set_health(1, :working)
  expect rig.run(1ms) == Report { reusable: released(0, [4]) }
}

test "a caller can't queue commands without limit behind a stalled guard" (seed: Int) {
  max_backlog = 3
  var rig = Rig(Options { max_backlog, batch_size: 1, timeout: 100us }), rng = random.new(seed)
  commands_before = rig.unit.commands_run
  rig.unit.is_stalled = true
  for page in 0..300 {
    guest = Guest(u16(rng.below(geometry.guests)))
    device = Device(u16(rng.below(geometry.devices)))
    rig.grant(guest, u32(page * 50))
    with Guard = edit rig.unit {
      match rng.below(3) {
        0 => rig.driver.attach(guest, device) catch :device_in_use(_) {}
        1 => rig.driver.detach(device) catch :device_not_attached(_) {}
        else => rig.driver.revoke(guest, u32(page * 50)) catch :backlog_full(_) {}
      }
    }

    expect rig.run(10us).reusable.is_empty()
  }

  // Count what was queued, by running just that.
  rig.unit.is_stalled = false
  with Guard = edit rig.unit { rig.driver.ring.submit() }
  while rig.unit.step_guard() {
    with Guard = edit rig.unit {
      _ = rig.driver.ring.observe(rig.now, 1h)
      rig.driver.ring.submit()
    }
  }

  // Each cache can be owed one batch and its marker, and attaching a device takes three commands.
  caches = geometry.guests + geometry.devices
  expect rig.driver.ring.last_confirmed() == rig.driver.ring.last_issued()
  expect rig.unit.commands_run - commands_before
    <= caches * (max_backlog + 1) + 3 * geometry.devices
}

test "a device that keeps asking for a page can't fetch it back from the guard" {
  var rig = Rig(Options { max_delay: 0s })
  rig.use_and_revoke(0, [1])
  expect rig.poll() == Report {}
  while rig.unit.step_guard() {
    rig.unit.step_device(0)
    _ = rig.unit.start_transfer(0, 1, :read_write)
  }

  expect rig.run(1ms) == Report { reusable: released(0, [1]) }
}

test "one poll serves many guests, and many devices of one guest" {
  count = 100
  var unit =
    Simulator(Geometry { pages: count, guests: count, devices: count, ring_slots: 1 << 14 })
  var driver = with Guard = edit unit { Driver(Options { max_delay: 0s }) }
  var rig = Rig { unit, driver, now: Clock.monotonic() }
  for index in 0..count { rig.driver.attach(0, Device(u16(index))) }
  expect rig.run(20us).events == List.filled_by(count, index => Event.attached(Device(u16(index))))

  for index in 0..count {
    rig.grant(Guest(u16(index)), u32(index))
    rig.revoke(Guest(u16(index)), u32(index))
  }

  expect rig.run(20us).reusable
    == List.filled_by(count, index => Reusable { guest: Guest(u16(index)), pages: [u32(index)] })
}

test "a regranted page has the access that it had, and costs no command" {
  var rig = Rig.roomy()
  commands_before = rig.unit.commands_run
  rig.grant(0, 1)
  with Guard = edit rig.unit { rig.driver.grant(0, 2, :read_only) }
  for page in [Page(1), 2] {
    rig.revoke(0, page)
    expect not rig.unit.start_transfer(0, page, :read_only)
  }

  expect rig.run(30us) == Report {}
  for page in [Page(1), 2] { rig.regrant(0, page) }
  expect rig.driver.backlog(0) == 0 and rig.driver.owned(0) == 2
  expect rig.unit.start_transfer(0, 1, :read_write) and rig.unit.start_transfer(0, 2, :read_only)
  expect not rig.unit.start_transfer(0, 2, :read_write)
  expect rig.step() == Report {} and rig.driver.is_idle()
  expect rig.run(1ms) == Report {} and rig.unit.commands_run == commands_before
  expect rig.grant(1, 1) fails :page_in_use(1)
}

test "a regranted page isn't reported until it's revoked again" {
  var rig = Rig.roomy()
  for page in [Page(1), 2, 3] { rig.grant(0, page) }
  for page in [Page(1), 2, 3] { rig.revoke(0, page) }
  expect rig.run(50us) == Report {}
  rig.regrant(0, 1)
  expect rig.run(60us) == Report {} and rig.step() == Report { reusable: released(0, [2, 3]) }
  expect rig.unit.start_transfer(0, 1, :read_write)
  rig.revoke(0, 1)
  expect rig.run(1ms) == Report { reusable: released(0, [1]) }
  expect not rig.unit.start_transfer(0, 1, :read_only)
}

test "the wait for max_delay starts again only if a regrant leaves no page unsent" {
  var rig = Rig.roomy()
  for page in [Page(1), 2] { rig.grant(0, page) }
  rig.revoke(0, 1)
  expect rig.run(50us) == Report {}
  if each(true, false) {
    rig.regrant(0, 1)
    rig.revoke(0, 2)
    expect rig.run(110us) == Report {}
  } else {
    rig.revoke(0, 2)
    rig.regrant(0, 1)
    expect rig.run(60us) == Report {}
  }

  expect rig.step() == Report { reusable: released(0, [2]) } and rig.run(1ms) == Report {}
}

test "a regrant's refusals come in order" {
  var rig = Rig.roomy()
  for page in [Page(1), 2] { rig.grant(0, page) }
  rig.revoke(0, 1)
  rig.grant(1, 7)
  rig.revoke(1, 7)
  for page in [Page(1), 5000] { expect rig.regrant(2, page) fails :no_such_guest(2) }
  expect rig.regrant(0, 5000) fails :no_such_page(5000)
  expect rig.regrant(0, 2) fails :page_not_revoked(2)
  expect rig.regrant(0, 3) fails :page_not_revoked(3)
  expect rig.regrant(0, 7) fails :page_not_revoked(7)
  expect rig.grant(0, 1) fails :page_in_use(1)
  expect rig.run(110us) == Report {}
  expect rig.regrant(0, 1) fails :too_late(1)
  expect rig.regrant(0, 7) fails :page_not_revoked(7)
  expect rig.step() == Report { reusable: released(0, [1]) + released(1, [7]) }
  expect rig.regrant(0, 1) fails :page_not_revoked(1)
  rig.revoke(0, 2)
  rig.shut_down(0)
  for page in [Page(2), 5000] { expect rig.regrant(0, page) fails :guest_shutting_down(0) }
}

test "a regrant makes room in the backlog" {
  var rig = Rig.roomy(Options { max_backlog: 2 })
  for page in [Page(1), 2, 3] { rig.grant(0, page) }
  for page in [Page(1), 2] { rig.revoke(0, page) }
  expect rig.revoke(0, 3) fails :backlog_full(0)
  rig.regrant(0, 1)
  expect rig.regrant(0, 1) fails :page_not_revoked(1)
  rig.revoke(0, 3)
  expect rig.step() == Report {} and rig.step() == Report { reusable: released(0, [2, 3]) }
  expect rig.driver.owned(0) == 1
}

test "a regranted page doesn't count toward batch_size" {
  var rig = Rig.roomy(Options { batch_size: 2, max_delay: 1h })
  rig.use_and_revoke(0, [1, 2])
  rig.regrant(0, 1)
  expect rig.run(1ms) == Report {}
  rig.revoke(0, 1)
  expect rig.run(20us) == Report { reusable: released(0, [1, 2]) }
}

test "behind a stalled guard, a page that was sent is too late and one that's only due isn't" {
  var rig = Rig.roomy()
  for page in [Page(1), 2] { rig.grant(0, page) }
  rig.unit.is_stalled = true
  for page in [Page(1), 2] {
    rig.revoke(0, page)
    expect rig.run(1ms) == Report {}
  }

  expect rig.regrant(0, 1) fails :too_late(1)
  rig.regrant(0, 2)
  rig.unit.is_stalled = false
  expect rig.run(1ms) == Report { reusable: released(0, [1]) }
  expect rig.unit.start_transfer(0, 2, :read_write)
}

test "a regrant doesn't move a page's place in a shutdown" {
  var rig = Rig.roomy(Options { max_backlog: 2 })
  for page in [Page(1), 2, 3] { rig.grant(0, page) }
  rig.revoke(0, 1)
  rig.regrant(0, 1)
  rig.shut_down(0)
  expect rig.step() == Report { events: [:detached(0), :detached(1)] }
  expect rig.step() == Report { reusable: released(0, [2, 3]) }
  expect rig.step() == Report { reusable: released(0, [1]), events: [:shut_down(0)] }
}

test "regranted pages that a stuck device holds don't keep a shutdown from the others" {
  var rig = Rig.roomy(Options { max_backlog: 2 })
  for page in [Page(1), 2] { rig.grant(0, page) }
  rig.wedge(0, 1)
  rig.detach(0)
  for page in [Page(4), 5] { rig.grant(0, page) }
  for page in [Page(1), 2] {
    rig.revoke(0, page)
    rig.regrant(0, page)
  }

  rig.shut_down(0)
  expect rig.step() == Report { events: [:detached(1)] }
  expect rig.step() == Report { reusable: released(0, [4, 5]) }
  expect rig.run(250ms) == Report { events: [:stuck(0)] }
  expect rig.driver.backlog(0) == 2 and rig.driver.owned(0) == 2
  rig.unit.set_health(0, :working)
  expect rig.step()
    == Report { reusable: released(0, [1, 2]), events: [:detached(0), :shut_down(0)] }
}

test "a regrant doesn't free a page from a stuck device that had it" {
  var rig = Rig.roomy()
  rig.grant(0, 1)
  rig.wedge(0, 1)
  is_blocked_first = each(true, false)
  if is_blocked_first { rig.detach(0) }
  rig.revoke(0, 1)
  if not is_blocked_first { rig.detach(0) }
  rig.regrant(0, 1)
  expect rig.unit.start_transfer(1, 1, :read_write)
  if each(true, false) { rig.revoke(0, 1) } else { rig.shut_down(0) }
  expect rig.run(1ms).reusable.is_empty()
  expect rig.recover(0).reusable == released(0, [1])
}

test "a stuck device doesn't hold a regranted page that it never had" {
  var rig = Rig.roomy()
  rig.grant(0, 1)
  rig.wedge(0, 1)
  rig.detach(0)
  rig.use_and_revoke(0, [2])
  rig.regrant(0, 2)
  for page in [Page(1), 2] { rig.revoke(0, page) }
  expect rig.run(1ms) == Report { reusable: released(0, [2]) }
  expect rig.regrant(0, 1) fails :too_late(1)
  expect rig.recover(0) == Report { reusable: released(0, [1]), events: [:detached(0)] }
}

test "a guest is polled once, however often regrants have left it with nothing to do" {
  var rig = Rig.roomy()
  rig.grant(0, 1)
  for _ in 0..3 {
    rig.revoke(0, 1)
    rig.regrant(0, 1)
  }

  expect rig.driver.busy == [0]
}

test "a caller's mistakes are refused" with Guard = Simulator(geometry) {
  var driver = Driver()
  expect driver.grant(2, 0, :read_only) fails :no_such_guest(2)
  expect driver.grant(0, 1 << 14, :read_only) fails :no_such_page(16_384)
  expect driver.revoke(0, 0) fails :page_not_granted(0)
  driver.grant(0, 0, :read_only)
  expect driver.grant(0, 0, :read_write) fails :page_in_use(0)
  expect driver.revoke(1, 0) fails :page_not_granted(0)
  driver.revoke(0, 0)
  expect driver.revoke(0, 0) fails :page_not_granted(0)
  expect driver.attach(2, 0) fails :no_such_guest(2)
  expect driver.attach(0, 3) fails :no_such_device(3)
  expect driver.detach(0) fails :device_not_attached(0)
  driver.attach(0, 0)
  expect driver.attach(1, 0) fails :device_in_use(0)
}
