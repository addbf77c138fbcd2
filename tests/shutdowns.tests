// Taking back all of a guest's pages and devices.

import ../revoke { Device, Guest, Options, Page, Report }
import ./rig { Rig, released }

test "a shutdown blocks the guest's devices at once, and takes back all its pages in one batch" {
  var rig = Rig.roomy(Options { max_delay: 1s })
  for page in [Page(9), 2, 5] { rig.grant(0, page) }
  rig.grant(1, 7)
  expect rig.unit.start_transfer(0, 2, :read_write)
  rig.revoke(0, 5)
  rig.shut_down(0)
  for device in [Device(0), 1] {
    for page in [Page(9), 2, 5] { expect not rig.unit.start_transfer(device, page, :read_only) }
  }

  expect rig.driver.owned(0) == 3 and rig.driver.backlog(0) == 1
  expect rig.step() == Report { events: [:detached(0), :detached(1)] }
  expect rig.driver.backlog(0) == 3
  expect rig.step() == Report { reusable: released(0, [2, 5, 9]), events: [:shut_down(0)] }
  expect rig.driver.owned(0) == 0 and rig.driver.owned(1) == 1 and rig.driver.is_idle()
  expect rig.unit.start_transfer(2, 7, :read_write)
}

test "a shutdown fills the backlog at each poll, with the newest present grants first" {
  var rig = Rig.roomy(Options { max_backlog: 2 })
  for page in 1..=5 { rig.grant(0, u32(page)) }
  rig.revoke(0, 2)
  expect rig.run(1ms).reusable == released(0, [2])
  rig.grant(0, 2)
  rig.shut_down(0)
  expect List.filled_by(4, _ => (rig.step(), rig.driver.owned(0))) == [
    (Report { events: [:detached(0), :detached(1)] }, 5),
    (Report { reusable: released(0, [2, 5]) }, 3),
    (Report { reusable: released(0, [3, 4]) }, 1),
    (Report { reusable: released(0, [1]), events: [:shut_down(0)] }, 0),
  ]
}

test "a guest that's shutting down is given nothing, and afterward its number is as new" {
  var rig = Rig.roomy()
  rig.grant(0, 1)
  expect rig.unit.start_transfer(0, 1, :read_write)
  for _ in 0..2 { rig.shut_down(0) }
  expect rig.shut_down(2) fails :no_such_guest(2)
  expect rig.driver.owned(2) fails :no_such_guest(2)
  for page in [Page(1), 3, 5000] {
    expect rig.grant(0, page) fails :guest_shutting_down(0)
    expect rig.revoke(0, page) fails :guest_shutting_down(0)
  }

  for device in [Device(0), 2, 3, 4] {
    expect rig.driver.attach(0, device) fails :guest_shutting_down(0)
  }

  expect rig.grant(1, 1) fails :page_in_use(1)
  expect rig.step() == Report { events: [:detached(0), :detached(1)] }
  rig.driver.attach(1, 0)
  expect rig.run(1ms)
    == Report { reusable: released(0, [1]), events: [:shut_down(0), :attached(0)] }

  rig.driver.attach(0, 3)
  rig.grant(0, 3)
  expect rig.run(1ms) == Report { events: [:attached(3)] }
  expect rig.unit.start_transfer(3, 3, :read_write)
  for device in [Device(3), 0] { expect not rig.unit.start_transfer(device, 1, :read_only) }
}

test "held pages that fill the backlog hold up a shutdown, and the rest stay the guest's" {
  var rig = Rig.roomy(Options { max_backlog: 2 })
  for page in [Page(1), 2, 3] { rig.grant(0, page) }
  rig.wedge_and_detach(0, 1)
  for page in [Page(4), 5, 6] { rig.grant(0, page) }
  rig.shut_down(0)
  expect rig.run(250ms) == Report {
    reusable: released(0, [5, 6]) + released(0, [4]),
    events: [:detached(1), :stuck(0)],
  }

  expect rig.driver.backlog(0) == 2 and rig.driver.owned(0) == 3
  expect rig.grant(1, 1) fails :page_in_use(1)
  rig.recover(0)
  expect rig.step()
    == Report { reusable: released(0, [3]) + released(0, [2]), events: [:detached(0)] }
  expect rig.step() == Report { reusable: released(0, [1]), events: [:shut_down(0)] }
}

test "a shutdown waits for a device that was being attached, and takes one poll if there's nothing" {
  var rig = Rig.roomy()
  rig.driver.attach(1, 3)
  rig.shut_down(1)
  expect rig.step() == Report { events: [:detached(2)] }
  expect rig.step() == Report { events: [:detached(3), :shut_down(1)] }
  expect rig.run(1ms) == Report {}
  rig.shut_down(1)
  expect not rig.driver.is_idle()
  expect rig.step() == Report { events: [:shut_down(1)] } and rig.driver.is_idle()
}

test "no timeout ends a shutdown" {
  var rig = Rig.roomy()
  for page in [Page(1), 2] { rig.grant(0, page) }
  rig.wedge(0, 1)
  rig.unit.is_stalled = true
  rig.shut_down(0)
  expect rig.run(250ms) == Report { events: [:detached(1), :stuck(0), :guard_stalled] }
  rig.recover(0)
  expect rig.run(1ms) == Report { events: [:detached(0)] } and not rig.driver.is_idle()
  rig.unit.is_stalled = false
  expect rig.step() == Report { reusable: released(0, [1, 2]), events: [:shut_down(0)] }
}

test "a shutdown revokes pages while the guard has the last batch, and sends them afterward" {
  var rig = Rig.roomy(Options { max_delay: 0s })
  for page in [Page(1), 2, 3] { rig.grant(0, page) }
  rig.unit.is_stalled = true
  rig.revoke(0, 2)
  expect rig.step() == Report {}
  rig.shut_down(0)
  expect rig.run(1ms) == Report {} and rig.driver.backlog(0) == 3
  rig.unit.is_stalled = false
  expect rig.step() == Report { reusable: released(0, [2]), events: [:detached(0), :detached(1)] }
  expect rig.step() == Report { reusable: released(0, [1, 3]), events: [:shut_down(0)] }
}

test "a page that goes to another guest during a shutdown stays with that guest" {
  var rig = Rig.roomy(Options { max_backlog: 1, max_delay: 0s })
  for page in [Page(1), 2, 3] { rig.grant(0, page) }
  page = each(Page(1), 2, 3)
  rig.revoke(0, page)
  rig.shut_down(0)
  expect rig.run(20us).reusable == released(0, [page])
  rig.grant(1, page)
  expect rig.run(1ms).reusable.flat_map(list => list.pages)
    == [Page(3), 2, 1].filter(other => other != page)
  expect rig.driver.owned(1) == 1 and rig.unit.start_transfer(2, page, :read_write)
}

test "one guest's stuck device doesn't hold up another guest's shutdown" {
  var rig = Rig.with_two_devices()
  rig.grant(0, 1)
  rig.grant(1, 7)
  rig.wedge(0, 1)
  for guest in [Guest(0), 1] { rig.shut_down(guest) }
  expect rig.step() == Report { events: [:detached(1)] }
  expect rig.step() == Report { reusable: released(1, [7]), events: [:shut_down(1)] }
  rig.grant(1, 7)
  expect rig.grant(1, 1) fails :page_in_use(1)
  expect rig.run(250ms) == Report { events: [:stuck(0)] }
  rig.recover(0)
  expect rig.step() == Report { reusable: released(0, [1]), events: [:detached(0), :shut_down(0)] }
}
