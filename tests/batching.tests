// Which commands a batch takes, and when it's sent.

import random
import ../guard { Guard }
import ../revoke { Costs, Options, Page, Report }
import ./rig { Rig, released }

test "a batch takes a marker and few invalidations for each cache" {
  // The distance between pages, their number, and the invalidations that they should take.
  (stride, count, invalidations) = each((1, 512, 1), (2, 512, 1), (200, 64, 64), (200, 65, 1))
  var rig = Rig()
  commands_before = rig.unit.commands_run
  pages = List.filled_by(count, at => u32(at * stride))
  rig.use_and_revoke(0, pages)
  expect rig.run(1ms).reusable == released(0, pages)
  expect rig.unit.commands_run - commands_before == 3 * (invalidations + 1)
}

test "the caller's costs choose the plan, and all of it reaches each cache" {
  (costs, invalidations) = each(
    (Costs { flush: 1 << 20 }, 300),              // A range for each page.
    (Costs { flush: 1 << 20, bystander: 0 }, 1),  // One range around them all.
    (Costs { flush: 300, range: 1 }, 300),
    (Costs { flush: 299, range: 1 }, 1),  // A total flush.
  )

  var rig = Rig(Options { costs })
  commands_before = rig.unit.commands_run
  pages = List.filled_by(300, at => u32(at * 50))
  rig.use_and_revoke(0, pages)
  expect rig.run(5ms).reusable == released(0, pages)
  expect rig.unit.commands_run - commands_before == 3 * (invalidations + 1)
}

test "a large batch comes back in ascending order, and takes one range" {
  var rig = Rig(), rng = random.new(1)
  pages = List.filled_by(4096, at => u32(at))
  var shuffled = copy pages
  rng.shuffle(edit shuffled)
  commands_before = rig.unit.commands_run
  rig.use_and_revoke(0, shuffled)
  expect rig.run(1ms).reusable == released(0, pages)
  expect rig.unit.commands_run - commands_before == 3 * 2
}

test "a batch is sent as soon as it's full, or as large as the backlog can be" {
  (batch_size, max_backlog) = each((3, 100), (100, 3), (3, 3))
  var rig = Rig(Options { batch_size, max_backlog, max_delay: 1h })
  rig.use_and_revoke(0, [1, 2])
  expect rig.run(1ms) == Report {}
  rig.use_and_revoke(0, [3])
  expect rig.run(20us).reusable == released(0, [1, 2, 3])
}

test "each batch that isn't full waits for max_delay, from its own first page" {
  var rig = Rig(Options { max_delay: 500us })
  for _ in 0..2 {
    rig.use_and_revoke(0, [1])
    expect rig.run(300us) == Report {}
    rig.use_and_revoke(0, [2])
    expect rig.run(210us) == Report {}  // The last of these polls sends the batch.
    expect rig.step().reusable == released(0, [1, 2])
  }
}

test "pages gather in one batch while the guard has the last, and come back oldest first" {
  var rig = Rig(Options { batch_size: 1 })
  rig.unit.is_stalled = true
  for page in [Page(9), 8, 7] {
    rig.use_and_revoke(0, [page])
    expect rig.run(1ms) == Report {}
  }

  rig.unit.is_stalled = false
  expect rig.run(1ms).reusable == released(0, [9]) + released(0, [7, 8])
}

test "only a full batch is sent to a device that has two to answer" {
  var rig = Rig(Options { batch_size: 3, max_delay: 0s })
  rig.unit.set_health(1, :silent)
  for page in 1..=7 {
    rig.use_and_revoke(0, [u32(page)])
    expect rig.run(100us) == Report {}
  }

  rig.recover(1)
  expect rig.run(1ms).reusable.map(batch => batch.pages) == [[1], [2], [3, 4, 5], [6, 7]]
}

test "small batches don't pile up in front of a device that's being attached" {
  var rig = Rig(Options { max_delay: 0s })
  rig.detach(1)
  expect rig.run(1ms) == Report { events: [:detached(1)] }
  rig.unit.set_health(1, :silent)
  rig.driver.attach(0, 1)
  for page in 1..=4 {
    rig.use_and_revoke(0, [u32(page)])
    expect rig.run(100us) == Report {}
  }

  rig.recover(1)
  expect rig.run(1ms)
    == Report { reusable: released(0, [1]) + released(0, [2, 3, 4]), events: [:attached(1)] }
}

test "a device that's behind stops delaying batches once it's blocked" {
  var rig = Rig(Options { max_delay: 0s, timeout: 1ms })
  rig.unit.set_health(1, :wedged)
  for page in [Page(1), 2, 3] {
    rig.use_and_revoke(0, [page])
    expect rig.run(100us) == Report {}
  }

  expect rig.run(1ms) == Report { events: [:timed_out(1)] }
  expect not rig.unit.start_transfer(0, 3, :read_only)
}

test "a held page doesn't make the other pages' batches wait for max_delay" {
  var rig = Rig.roomy(Options { max_backlog: 512, max_delay: each(100us, 10ms) }, pages: 1 << 17)
  rig.grant(0, 0)
  rig.wedge_and_detach(0, 0)
  rig.revoke(0, 0)
  expect rig.run(20ms) == Report {}

  var steps = 0
  for page in 1..=100_000 {
    rig.grant(0, u32(page))
    loop {
      rig.revoke(0, u32(page)) catch :backlog_full(_) {
        _ = rig.step()
        steps += 1
        continue
      }

      break
    }
  }

  expect steps == 390
}

test "a batch is full when it has all the room that held pages leave" {
  var rig = Rig.roomy(Options { max_backlog: 3 })
  rig.grant(0, 1)
  rig.wedge_and_detach(0, 1)
  rig.revoke(0, 1)
  expect rig.run(200us) == Report {}
  for page in [Page(2), 3, 4] { rig.grant(0, page) }
  for page in [Page(2), 3] { rig.revoke(0, page) }
  expect rig.step() == Report {} and rig.step() == Report { reusable: released(0, [2, 3]) }
  rig.revoke(0, 4)
  expect rig.run(110us) == Report {} and rig.step() == Report { reusable: released(0, [4]) }
}

test "pages that wait for a device that isn't leaving don't make a batch full" {
  var rig = Rig.roomy(Options { max_backlog: 3 })
  for page in [Page(1), 2, 3] { rig.grant(0, page) }
  rig.unit.set_health(0, :silent)
  rig.revoke(0, 1)
  expect rig.run(200us) == Report {}
  for page in [Page(2), 3] { rig.revoke(0, page) }
  slots_before = Guard.write_slot.calls.size
  expect rig.run(100us) == Report {} and Guard.write_slot.calls.size == slots_before
  expect rig.step() == Report {} and Guard.write_slot.calls.size > slots_before
}

test "a regranted page leaves room in a batch that held pages would have filled" {
  var rig = Rig.with_two_devices(Options { max_backlog: 3 })
  rig.grant(0, 1)
  rig.wedge_and_detach(0, 1)
  rig.revoke(0, 1)
  expect rig.steps(20) == Report {}
  for page in [Page(2), 3] { rig.grant(0, page) }
  for page in [Page(2), 3] { rig.revoke(0, page) }
  rig.regrant(0, 2)
  expect rig.steps(11) == Report {} and rig.step() == Report { reusable: released(0, [3]) }
}

test "a batch goes through the smallest ring, one command at each poll" {
  var rig = Rig.with_two_devices(ring_slots: 2)
  commands_before = rig.unit.commands_run
  rig.grant(0, 1)
  expect rig.unit.start_transfer(0, 1, :read_write)
  rig.revoke(0, 1)
  expect rig.steps(16) == Report {} and rig.step() == Report { reusable: released(0, [1]) }
  expect rig.unit.commands_run - commands_before == 6
}
