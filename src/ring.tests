import ../guard { Geometry }
import ../simulator { Simulator }

const geometry = Geometry { pages: 1, guests: 1, devices: 1, ring_slots: 4 }

with Guard = Simulator(geometry, first_completion: 0xffff_fffd)

test "more commands than the ring holds go through it, across both wraps" {
  var ring = Ring(4)
  now = Clock.monotonic()
  for _ in 0..5 {
    for _ in 0..10 { ring.push(:flush(:of_guard(0))) }
    ticket = ring.mark()

    // Eleven commands take four rounds of three.
    for _ in 0..4 {
      expect ring.last_confirmed() < ticket
      ring.submit()
      Guard.settle()
      expect not ring.observe(now, 1ms)
    }

    expect ring.last_confirmed() == ticket
  }

  expect Guard.commands_run == 55 and Guard.write_tail.calls.size == 20
}

test "a marker that was fetched isn't confirmed until it's carried out" {
  var ring = Ring(4)
  ring.push(:flush(:of_guard(0)))
  ticket = ring.mark()
  ring.submit()
  Guard.step_guard()
  expect not ring.observe(Clock.monotonic(), 1ms)
  expect ring.head == ring.tail and ring.last_confirmed() < ticket
}

test "a stall is reported once, and confirms nothing" {
  var ring = Ring(4)
  start = Clock.monotonic()
  expect not ring.observe(start - 1h, 1ms)  // An idle guard isn't timed.
  ticket = ring.mark()
  ring.submit()
  expect not ring.observe(start, 1ms) and not ring.observe(start + 999us, 1ms)
  expect ring.observe(start + 1ms, 1ms) and not ring.observe(start + 1h, 1ms)
  expect ring.last_confirmed() < ticket

  Guard.settle()
  expect not ring.observe(start + 2h, 1ms) and ring.last_confirmed() == ticket
}

test "a slow guard isn't stalled while it's fetching or confirming" {
  var ring = Ring(4), now = Clock.monotonic()
  for _ in 0..20 { ring.push(:flush(:of_guard(0))) }
  for _ in 0..4 { _ = ring.mark() }

  // First it only fetches, and at the end it only confirms what it has fetched.
  ring.submit()
  while Guard.step_guard() {
    expect not ring.observe(now, 1ms) and not ring.observe(now + 999us, 1ms)
    ring.submit()
    now += 1ms
  }

  expect ring.last_confirmed() == ring.last_issued()
}

test "a guard that recovers and stalls again is reported again" {
  var ring = Ring(4), now = Clock.monotonic()
  for _ in 0..2 {
    _ = ring.mark()
    ring.submit()
    expect not ring.observe(now, 1ms) and ring.observe(now + 1ms, 1ms)
    Guard.settle()
    now += 1h
    expect not ring.observe(now, 1ms)
  }
}

test "a head that makes no sense frees no slots" {
  var ring = Ring(4)
  for _ in 0..2 { _ = ring.mark() }
  ring.submit()
  Guard.head.answer_next(each(u32(3), 4, 0xffff_ffff))
  expect not ring.observe(Clock.monotonic(), 1ms)
  for _ in 0..5 { _ = ring.mark() }
  ring.submit()
  expect Guard.write_slot.calls.size == 3
}
