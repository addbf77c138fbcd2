// Devices that stop answering or don't drain, and the pages that they hold.

import ../guard { Geometry, Guard }
import ../revoke { Device, Event, Options, Page, Report, Reusable }
import ../simulator { Simulator }
import ./rig { Blocking, Rig, released }

// A device that stops answering.

test "a silent device's pages come back after it's blocked and drained" {
  var rig = Rig(Options { timeout: 5ms })
  rig.unit.set_health(1, :silent)
  rig.use_and_revoke(0, [4])
  expect rig.run(5ms) == Report {}
  expect rig.run(1ms)
    == Report { reusable: released(0, [4]), events: [:timed_out(1), :detached(1)] }

  // The guest's other device carries on, and later pages don't wait.
  rig.use_and_revoke(0, [5])
  expect rig.run(1ms) == Report { reusable: released(0, [5]) }
}

test "with a timeout of zero, a device still gets until the next poll" {
  var rig = Rig.with_two_devices(Options { timeout: 0s, max_delay: 0s })
  for page in [Page(1), 2] { rig.grant(0, page) }
  rig.revoke(0, 1)
  expect rig.step() == Report {} and rig.step() == Report { reusable: released(0, [1]) }
  rig.wedge(0, 2)
  rig.revoke(0, 2)
  expect rig.steps(2) == Report {} and rig.step() == Report { events: [:timed_out(0)] }
  expect rig.step() == Report {} and rig.step() == Report { events: [:stuck(0)] }
}

test "a wedged device holds its guest's pages up to the limit, and nobody else's" {
  var rig = Rig(Options { max_backlog: 2, timeout: 1ms })
  rig.unit.set_health(0, :wedged)
  rig.grant(0, 2)
  rig.use_and_revoke(0, [1])
  expect rig.run(50ms) == Report { events: [:timed_out(0), :stuck(0)] }
  rig.revoke(0, 2)
  rig.grant(0, 3)
  expect rig.revoke(0, 3) fails :backlog_full(0)
  expect rig.driver.attach(1, 0) fails :device_in_use(0)

  rig.use_and_revoke(1, [10, 11])
  expect rig.run(1ms) == Report { reusable: released(1, [10, 11]) }

  rig.unit.set_health(0, :silent)
  expect rig.run(1ms)
    == Report { reusable: released(0, [1]) + released(0, [2]), events: [:detached(0)] }
  rig.revoke(0, 3)
}

test "a guest's working devices give back any number of pages while one is stuck" {
  page_count = 200_000
  var rig = Rig.on(Simulator(Geometry { pages: page_count, guests: 2, devices: 5, ring_slots: 64 }))
  for device in [Device(3), 4] { rig.driver.attach(0, device) }
  expect rig.run(1ms) == Report { events: [:attached(3), :attached(4)] }
  rig.grant(0, 0)
  rig.wedge(0, 0)
  rig.revoke(0, 0)
  expect rig.run(250ms) == Report { events: [:timed_out(0), :stuck(0)] }

  later = List.filled_by(page_count - 1, at => u32(at + 1))
  var lists = List<Reusable>()
  for chunk in later.chunks(100) {
    rig.use_and_revoke(0, chunk)
    lists.extend(rig.step().reusable)
  }

  lists.extend(rig.run(1ms).reusable)
  expect lists.flat_map(list => list.pages) == later and rig.driver.backlog(0) == 1
}

test "held pages count toward the backlog, and the rest of it can be used over and over" {
  var rig = Rig(Options { max_backlog: 3 })
  for page in [Page(1), 2, 3] { rig.grant(0, page) }
  rig.wedge_and_detach(0, 1)
  for page in [Page(1), 2] { rig.revoke(0, page) }
  for _ in 0..1000 {
    rig.use_and_revoke(0, [9])
    expect rig.run(1ms).reusable == released(0, [9])
  }

  rig.revoke(0, 3)
  rig.grant(0, 10)
  expect rig.revoke(0, 10) fails :backlog_full(0)
}

test "a blocked device is sent nothing, and one poll releases all that it held up" {
  var rig = Rig(Options { max_delay: 0s })
  rig.unit.set_health(1, :wedged)
  for page in [Page(1), 2, 9] { rig.grant(0, page) }
  expect rig.unit.start_transfer(1, 9, :read_write)
  rig.detach(1)
  commands_before = rig.unit.commands_run
  for page in [Page(1), 2] {
    rig.revoke(0, page)
    expect rig.run(100us) == Report {}
  }

  expect rig.unit.commands_run - commands_before == 2 * 2 * 2
  rig.unit.set_health(1, :silent)
  expect rig.step()
    == Report { reusable: released(0, [1]) + released(0, [2]), events: [:detached(1)] }
}

// Pages that are granted before and after a device is blocked.

test "a device that has timed out doesn't hold a page that's granted afterward" {
  var rig = Rig()
  rig.grant(0, 1)
  rig.wedge(0, 1)
  rig.revoke(0, 1)
  expect rig.run(250ms) == Report { events: [:timed_out(0), :stuck(0)] }
  rig.use_and_revoke(0, [2])
  expect rig.run(1ms) == Report { reusable: released(0, [2]) } and rig.driver.backlog(0) == 1
  expect rig.grant(0, 1) fails :page_in_use(1)
  rig.recover(0)
  expect rig.run(1ms) == Report { reusable: released(0, [1]), events: [:detached(0)] }
}

test "the first detach divides a batch's pages, with no poll between the calls" {
  var rig = Rig()
  for page in [Page(3), 5] { rig.grant(0, page) }
  rig.wedge_and_detach(0, 3)
  for page in [Page(4), 6] { rig.grant(0, page) }
  rig.detach(0)
  for page in [Page(6), 5, 4, 3] { rig.revoke(0, page) }
  expect rig.run(1ms) == Report { reusable: released(0, [4, 6]) } and rig.driver.backlog(0) == 2
  rig.recover(0)
  expect rig.run(1ms) == Report { reusable: released(0, [3, 5]), events: [:detached(0)] }
}

// Device 0 holds page 1, and device 1, which was blocked later, holds pages 1 and 2.
fn with_two_stuck_devices() -> Rig {
  var rig = Rig()
  for index in 0..2 {
    rig.grant(0, u32(index + 1))
    rig.wedge_and_detach(Device(u16(index)), u32(index + 1))
  }

  rig.grant(0, 3)
  for page in [Page(1), 2, 3] { rig.revoke(0, page) }
  expect rig.run(1ms) == Report { reusable: released(0, [3]) }
  rig
}

test "each device that's leaving is judged by when it was blocked" {
  var rig = with_two_stuck_devices()
  rig.recover(1)
  expect rig.run(1ms) == Report { reusable: released(0, [2]), events: [:detached(1)] }
  rig.recover(0)
  expect rig.run(1ms) == Report { reusable: released(0, [1]), events: [:detached(0)] }
}

test "the device that was blocked last still holds its pages after an earlier one has drained" {
  var rig = with_two_stuck_devices()
  rig.recover(0)
  expect rig.run(1ms) == Report { events: [:detached(0)] }
  rig.recover(1)
  expect rig.run(1ms) == Report { reusable: released(0, [1, 2]), events: [:detached(1)] }
}

test "a device that's attached again counts for a page that was granted while it was blocked" {
  var rig = Rig()
  rig.grant(0, 1)
  rig.wedge_and_detach(0, 1)
  rig.grant(0, 2)
  rig.recover(0)
  expect rig.run(1ms) == Report { events: [:detached(0)] }
  rig.driver.attach(0, 0)
  expect rig.run(1ms) == Report { events: [:attached(0)] }
  rig.wedge(0, 2)
  rig.revoke(0, 2)
  expect rig.run(250ms) == Report { events: [:timed_out(0), :stuck(0)] }
  rig.recover(0)
  expect rig.run(1ms) == Report { reusable: released(0, [2]), events: [:detached(0)] }
}

test "a page that a stuck device never had still waits for the guest's other devices" {
  var rig = Rig()
  rig.grant(0, 1)
  rig.wedge_and_detach(0, 1)
  rig.grant(0, 2)
  expect rig.unit.start_transfer(1, 2, :read_write)
  rig.unit.set_health(1, :silent)
  rig.revoke(0, 2)
  expect rig.run(50ms) == Report {}

  reports = List.filled_by(10_000, _ => rig.step())
  expect reports.filter(report => report != Report {}) == [
    Report { events: [:stuck(0)] },
    Report { events: [:timed_out(1)] },
    Report { reusable: released(0, [2]), events: [:detached(1)] },
  ]
}

// Answers that come before and after a device is blocked.

test "a device doesn't hold the batches that it confirmed before it got stuck" {
  var rig = Rig()
  for page in [Page(1), 2] { rig.grant(0, page) }
  rig.wedge_and_detach(0, 1)
  rig.revoke(0, 1)
  expect rig.run(1ms) == Report {}
  rig.wedge_and_detach(1, 2)
  rig.revoke(0, 2)
  expect rig.run(1ms) == Report {}
  rig.recover(0)
  expect rig.run(1ms) == Report { reusable: released(0, [1]), events: [:detached(0)] }
  rig.recover(1)
  expect rig.run(1ms) == Report { reusable: released(0, [2]), events: [:detached(1)] }
}

// Device 0 has confirmed page 1's batch since the last poll, and is now wedged on page 2.
fn with_unread_answer() -> Rig {
  var rig = Rig.roomy()
  for page in [Page(1), 2] { rig.grant(0, page) }
  expect rig.unit.start_transfer(0, 1, :read_write)
  rig.revoke(0, 1)
  expect rig.run(110us) == Report {}
  rig.unit.settle()
  rig.wedge(0, 2)
  rig
}

test "a device doesn't hold a batch that it confirmed, though no poll saw that before it left" {
  var rig = with_unread_answer()
  rig.detach(0)
  expect rig.step() == Report { reusable: released(0, [1]) }
  rig.revoke(0, 2)
  expect rig.run(250ms) == Report { events: [:stuck(0)] }
  rig.recover(0)
  expect rig.step() == Report { reusable: released(0, [2]), events: [:detached(0)] }
}

test "a device doesn't hold a batch that it confirmed just before its guest was shut down" {
  var rig = with_unread_answer()
  rig.shut_down(0)
  expect rig.step() == Report { reusable: released(0, [1]), events: [:detached(1)] }
  expect rig.run(250ms) == Report { events: [:stuck(0)] }
  rig.recover(0)
  expect rig.step() == Report { reusable: released(0, [2]), events: [:detached(0), :shut_down(0)] }
}

test "a device that confirmed one of two batches before it was blocked holds just the other" {
  var rig = Rig.roomy(Options { batch_size: 1 })
  for page in [Page(1), 2] {
    rig.grant(0, page)
    expect rig.unit.start_transfer(0, page, :read_write)
  }

  rig.unit.set_health(0, :silent)
  for page in [Page(1), 2] {
    rig.revoke(0, page)
    expect rig.step() == Report {}
  }

  rig.recover(0)
  for _ in 0..2 { rig.unit.step_device(0) }
  rig.wedge_and_detach(0, 2)
  expect rig.step() == Report { reusable: released(0, [1]) }
  expect rig.run(250ms) == Report { events: [:stuck(0)] }
  rig.recover(0)
  expect rig.step() == Report { reusable: released(0, [2]), events: [:detached(0)] }
}

test "a full backlog that a device confirmed before it was blocked comes back at the next poll" {
  var rig = Rig.roomy(pages: 1 << 17)
  pages = List.filled_by(65_536, at => u32(at + 1))
  rig.grant(0, 0)
  for page in pages { rig.grant(0, page) }
  for page in pages { rig.revoke(0, page) }
  expect rig.step() == Report {}
  rig.unit.settle()
  rig.wedge_and_detach(0, 0)
  expect rig.step() == Report { reusable: released(0, pages) }
  rig.grant(0, 70_000)
  rig.revoke(0, 70_000)
}

test "an answer that comes after a device is blocked doesn't count, even if it's detached again" {
  var rig = Rig.roomy(Options { max_delay: 0s })
  rig.unit.set_health(0, :silent)
  rig.use_and_revoke(0, [1])
  expect rig.run(20us) == Report {}
  rig.detach(0)
  rig.recover(0)
  rig.unit.settle()

  // The simulator's marker ends every transfer, so the drain has to be put off by hand.
  Guard.is_drained.answer_next(false)
  rig.block(0, each(Blocking.all))
  expect rig.poll().reusable.is_empty()
  expect rig.step().reusable == released(0, [1])
}
