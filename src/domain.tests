import random
import ../guard { Geometry, Guard }
import ../simulator { Simulator }
import ./completions { Completions }

const grants: [GrantNumber; 16] = [0; 16]

with Guard = Simulator(Geometry { pages: 16, guests: 1, devices: 2, ring_slots: 32 })

const small_batches = Options { batch_size: 3, max_delay: 1ms }

// Asks as a poll does, which starts the wait first.
fn Domain.is_due_at_poll(edit self, now: MonotonicTime) -> Bool {
  @start_delay(now)
  @is_due(0, now, small_batches)
}

test "pages are due when there are enough, or when they've waited long enough" {
  var domain = Domain(0)
  start = Clock.monotonic()
  expect not domain.is_due_at_poll(start - 1h)
  domain.add_unsent(1)
  expect not domain.is_due_at_poll(start)
  domain.add_unsent(2)
  expect not domain.is_due_at_poll(start + 999us)
  expect domain.is_due_at_poll(start + 1ms)
  expect domain.is_due(0, start, Options { ..small_batches, batch_size: 2 })
}

test "pages are due at once if they fill the backlog, or their guest is shutting down" {
  var domain = Domain(0)
  now = Clock.monotonic()
  domain.add_unsent(1)
  expect not domain.is_due_at_poll(now)
  expect domain.is_due(0, now, Options { ..small_batches, max_backlog: 1 })
  domain.start_shutdown(0)
  expect domain.is_due_at_poll(now)
}

test "the wait goes on until the last unsent page is taken out" {
  var domain = Domain(0)
  start = Clock.monotonic()
  for page in [Page(1), 2] { domain.add_unsent(page) }
  expect not domain.is_due_at_poll(start)
  expect domain.remove_unsent(1) and domain.is_due_at_poll(start + 1ms)
  expect domain.remove_unsent(2) and domain.is_idle()
  domain.add_unsent(1)
  expect not domain.is_due_at_poll(start + 1ms) and domain.is_due_at_poll(start + 2ms)
}

test "any unsent page can be taken out, and a batch has just the rest" (seed: Int) {
  var domain = Domain(0), ring = Ring(32), rng = random.new(seed), unsent = List<Page>()
  for _ in 0..300 {
    page = u32(rng.below(16))
    match rng.below(20) {
      0..=11 => if not unsent.has(page) {
        domain.add_unsent(page)
        unsent.push(page)
      }
      12..=18 => {
        expect domain.remove_unsent(page) == unsent.has(page)
        unsent.retain(other => other != page)
      }
      else => if not unsent.is_empty() {
        domain.send_batch(Costs {}, edit ring)
        expect not domain.remove_unsent(unsent[0])
        expect domain.release_batch(ring.last_issued(), grants) == unsent.sorted()
        unsent.clear()
      }
    }

    expect domain.backlog == unsent.size
  }
}

test "the next batch waits until the guard has taken the last one" {
  var domain = Domain(0), ring = Ring(32)
  now = Clock.monotonic()
  domain.add_unsent(1)
  domain.send_batch(Costs {}, edit ring)
  domain.add_unsent(2)
  eager = Options { batch_size: 1, max_delay: 0s }
  expect not domain.is_due(ring.last_confirmed(), now, eager)
  expect domain.is_due(ring.last_issued(), now, eager)
}

test "a batch waits for the guard and for every device" {
  var domain = Domain(0), ring = Ring(32), events = List<Event>()
  now = Clock.monotonic()
  for device in [Device(0), 1] {
    domain.add_link(Link.join(device, 0, Completions(0), edit ring))
  }

  for page in [Page(9), 8] { domain.add_unsent(page) }
  domain.send_batch(Costs {}, edit ring)
  ticket = ring.last_issued()
  ring.submit()

  Guard.set_health(1, :silent)
  Guard.settle()
  domain.watch_links(ticket, 0, now, 1ms, edit events)
  expect domain.release_batch(ticket, grants) is none

  Guard.set_health(1, :working)
  Guard.settle()
  domain.watch_links(ticket, 0, now, 1ms, edit events)
  expect domain.release_batch(ticket - 1, grants) is none
  expect domain.release_batch(ticket, grants) == [8, 9]
  expect domain.is_idle() and events == [:attached(0), :attached(1)]
}

test "a blocked device's link stays until it has drained" {
  var domain = Domain(0), ring = Ring(32), events = List<Event>(), at: Size = 0
  domain.add_link(Link.join(1, 0, Completions(0), edit ring))
  domain.block(1, 0)
  expect domain.remove_drained_link(edit at) is none
  domain.watch_links(ring.last_issued(), 0, Clock.monotonic(), 1ms, edit events)
  expect domain.remove_drained_link(edit at)?.device == 1 and events == [:detached(1)]
}
