// Taking back a revoke that hasn't been sent.

import ../guard { Guard }
import ../revoke { Options, Page, Report }
import ./rig { Rig, released }

test "a regranted page has the access that it had, and costs no command" {
  var rig = Rig.roomy()
  commands_before = rig.unit.commands_run
  rig.grant(0, 1)
  with Guard = edit rig.unit { rig.driver.grant(0, 2, :read_only) }
  for page in [Page(1), 2] {
    rig.revoke(0, page)
    expect not rig.unit.start_transfer(0, page, :read_only)
  }

  expect rig.run(30us) == Report {}
  for page in [Page(1), 2] { rig.regrant(0, page) }
  expect rig.driver.backlog(0) == 0 and rig.driver.owned(0) == 2
  expect rig.unit.start_transfer(0, 1, :read_write) and rig.unit.start_transfer(0, 2, :read_only)
  expect not rig.unit.start_transfer(0, 2, :read_write)
  expect rig.step() == Report {} and rig.driver.is_idle()
  expect rig.run(1ms) == Report {} and rig.unit.commands_run == commands_before
  expect rig.grant(1, 1) fails :page_in_use(1)
}

test "a regranted page isn't reported until it's revoked again" {
  var rig = Rig.roomy()
  for page in [Page(1), 2, 3] { rig.grant(0, page) }
  for page in [Page(1), 2, 3] { rig.revoke(0, page) }
  expect rig.run(50us) == Report {}
  rig.regrant(0, 1)
  expect rig.run(60us) == Report {} and rig.step() == Report { reusable: released(0, [2, 3]) }
  expect rig.unit.start_transfer(0, 1, :read_write)
  rig.revoke(0, 1)
  expect rig.run(1ms) == Report { reusable: released(0, [1]) }
  expect not rig.unit.start_transfer(0, 1, :read_only)
}

// Pages 1 and 2 were granted, and page 1 has been revoked and has waited for half of `max_delay`.
fn halfway_through_delay() -> Rig {
  var rig = Rig.roomy()
  for page in [Page(1), 2] { rig.grant(0, page) }
  rig.revoke(0, 1)
  expect rig.run(50us) == Report {}
  rig
}

test "the wait for max_delay starts again if a regrant leaves no page unsent" {
  var rig = halfway_through_delay()
  rig.regrant(0, 1)
  rig.revoke(0, 2)
  expect rig.run(110us) == Report {}
  expect rig.step() == Report { reusable: released(0, [2]) } and rig.run(1ms) == Report {}
}

test "the wait for max_delay goes on if a regrant leaves another page unsent" {
  var rig = halfway_through_delay()
  rig.revoke(0, 2)
  rig.regrant(0, 1)
  expect rig.run(60us) == Report {}
  expect rig.step() == Report { reusable: released(0, [2]) } and rig.run(1ms) == Report {}
}

test "a regrant's refusals come in order" {
  var rig = Rig.roomy()
  for page in [Page(1), 2] { rig.grant(0, page) }
  rig.revoke(0, 1)
  rig.grant(1, 7)
  rig.revoke(1, 7)
  for page in [Page(1), 5000] { expect rig.regrant(2, page) fails :no_such_guest(2) }
  expect rig.regrant(0, 5000) fails :no_such_page(5000)
  expect rig.regrant(0, 2) fails :page_not_revoked(2)
  expect rig.regrant(0, 3) fails :page_not_revoked(3)
  expect rig.regrant(0, 7) fails :page_not_revoked(7)
  expect rig.grant(0, 1) fails :page_in_use(1)
  expect rig.run(110us) == Report {}
  expect rig.regrant(0, 1) fails :too_late(1)
  expect rig.regrant(0, 7) fails :page_not_revoked(7)
  expect rig.step() == Report { reusable: released(0, [1]) + released(1, [7]) }
  expect rig.regrant(0, 1) fails :page_not_revoked(1)
  rig.revoke(0, 2)
  rig.shut_down(0)
  for page in [Page(2), 5000] { expect rig.regrant(0, page) fails :guest_shutting_down(0) }
}

test "a regrant makes room in the backlog" {
  var rig = Rig.roomy(Options { max_backlog: 2 })
  for page in [Page(1), 2, 3] { rig.grant(0, page) }
  for page in [Page(1), 2] { rig.revoke(0, page) }
  expect rig.revoke(0, 3) fails :backlog_full(0)
  rig.regrant(0, 1)
  expect rig.regrant(0, 1) fails :page_not_revoked(1)
  rig.revoke(0, 3)
  expect rig.step() == Report {} and rig.step() == Report { reusable: released(0, [2, 3]) }
  expect rig.driver.owned(0) == 1
}

test "a regranted page doesn't count toward batch_size" {
  var rig = Rig.roomy(Options { batch_size: 2, max_delay: 1h })
  rig.use_and_revoke(0, [1, 2])
  rig.regrant(0, 1)
  expect rig.run(1ms) == Report {}
  rig.revoke(0, 1)
  expect rig.run(20us) == Report { reusable: released(0, [1, 2]) }
}

test "behind a stalled guard, a page that was sent is too late and one that's only due isn't" {
  var rig = Rig.roomy()
  for page in [Page(1), 2] { rig.grant(0, page) }
  rig.unit.is_stalled = true
  for page in [Page(1), 2] {
    rig.revoke(0, page)
    expect rig.run(1ms) == Report {}
  }

  expect rig.regrant(0, 1) fails :too_late(1)
  rig.regrant(0, 2)
  rig.unit.is_stalled = false
  expect rig.run(1ms) == Report { reusable: released(0, [1]) }
  expect rig.unit.start_transfer(0, 2, :read_write)
}

test "a regrant doesn't move a page's place in a shutdown" {
  var rig = Rig.roomy(Options { max_backlog: 2 })
  for page in [Page(1), 2, 3] { rig.grant(0, page) }
  rig.revoke(0, 1)
  rig.regrant(0, 1)
  rig.shut_down(0)
  expect rig.step() == Report { events: [:detached(0), :detached(1)] }
  expect rig.step() == Report { reusable: released(0, [2, 3]) }
  expect rig.step() == Report { reusable: released(0, [1]), events: [:shut_down(0)] }
}

test "regranted pages that a stuck device holds don't keep a shutdown from the others" {
  var rig = Rig.roomy(Options { max_backlog: 2 })
  for page in [Page(1), 2] { rig.grant(0, page) }
  rig.wedge_and_detach(0, 1)
  for page in [Page(4), 5] { rig.grant(0, page) }
  for page in [Page(1), 2] {
    rig.revoke(0, page)
    rig.regrant(0, page)
  }

  rig.shut_down(0)
  expect rig.step() == Report { events: [:detached(1)] }
  expect rig.step() == Report { reusable: released(0, [4, 5]) }
  expect rig.run(250ms) == Report { events: [:stuck(0)] }
  expect rig.driver.backlog(0) == 2 and rig.driver.owned(0) == 2
  rig.recover(0)
  expect rig.step()
    == Report { reusable: released(0, [1, 2]), events: [:detached(0), :shut_down(0)] }
}

type WhenBlocked = before_revoke | after_revoke
type Taking = revoke | shut_down

test "a regrant doesn't free a page from a stuck device that had it" {
  var rig = Rig.roomy()
  rig.grant(0, 1)
  rig.wedge(0, 1)
  blocked = each(WhenBlocked.all)
  if blocked == :before_revoke { rig.detach(0) }
  rig.revoke(0, 1)
  if blocked == :after_revoke { rig.detach(0) }
  rig.regrant(0, 1)
  expect rig.unit.start_transfer(1, 1, :read_write)
  match each(Taking.all) {
    :revoke => rig.revoke(0, 1)
    :shut_down => rig.shut_down(0)
  }

  expect rig.run(1ms).reusable.is_empty()
  rig.recover(0)
  expect rig.run(1ms).reusable == released(0, [1])
}

test "a stuck device doesn't hold a regranted page that it never had" {
  var rig = Rig.roomy()
  rig.grant(0, 1)
  rig.wedge_and_detach(0, 1)
  rig.use_and_revoke(0, [2])
  rig.regrant(0, 2)
  for page in [Page(1), 2] { rig.revoke(0, page) }
  expect rig.run(1ms) == Report { reusable: released(0, [2]) }
  expect rig.regrant(0, 1) fails :too_late(1)
  rig.recover(0)
  expect rig.run(1ms) == Report { reusable: released(0, [1]), events: [:detached(0)] }
}
