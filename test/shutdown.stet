// Shuts down a guest with 16 GiB of scattered 4 KiB pages, a small guest many times over, and one
// with the most devices. It prints the times, and panics if a report is wrong, if the work is
// uneven, or if it depends on anything but the guest's present pages and devices.
import random
import revoke { Device, Page, Report, Reusable }
import ../guard { Geometry }
import ./support/measuring { best_pair, best_times, microseconds_since }
import ./support/rig { Rig }

const host_pages = 1 << 24
const large_guest_pages = 1 << 22
const max_backlog = 65_536
const rounds = 10_000
const most_devices = 1 << 16

// Returns the call's time and then each step's, in microseconds. If there's a `bystander`, guest 1
// revokes that page just before the first step.
fn time_large_shutdown(pages: [Page], bystander: Page?) -> List<F64> {
  var rig = Rig.with_two_guests(host_pages)
  rig.grant_all(0, pages)
  if bystander is some(page) { rig.grant(1, page) }
  commands_before = rig.unit.commands_run
  call_start = Clock.monotonic()
  rig.shut_down(0)
  var times: List<F64> = [microseconds_since(call_start)]
  if bystander is some(page) { rig.revoke(1, page) }

  for step in 1..=65 {
    start = Clock.monotonic()
    report = rig.step()
    times.push(microseconds_since(start))

    var expected = Report {}
    if step == 1 {
      expected.events = [:detached(0), :detached(1)]
    } else {
      end = pages.size - (step - 2) * max_backlog
      expected.reusable.push(Reusable { guest: 0, pages: pages[end - max_backlog..end].sorted() })
    }

    if step == 12 and bystander is some(page) {
      expected.reusable.push(Reusable { guest: 1, pages: [page] })
    }

    if step == 65 { expected.events = [:shut_down(0)] }
    if report != expected { panic("a step of the large shutdown had the wrong report") }
  }

  // The bystander takes a range and a marker for each of two caches.
  commands = if bystander is none { 128 } else { 132 }
  if rig.unit.commands_run - commands_before != commands { panic("the commands were wrong") }
  if not rig.driver.is_idle() { panic("the driver isn't idle") }
  times
}

fn check_large_shutdown(shuffled: [Page]) {
  pages = shuffled[..large_guest_pages]
  best = best_times(3, run => {
    time_large_shutdown(pages, bystander: if run == 0 { shuffled[large_guest_pages] } else { none })
  })

  call = best[0]
  steps = best[1..]
  mean = steps.sum() / F64(steps.size)
  slowest = steps.max() else panic("there are steps")
  nanoseconds = steps.sum() * 1e3 / F64(pages.size)
  Console.print(
    "a large guest: {call.to_fixed(1)} us for the call, {nanoseconds.to_fixed(1)} ns a page"
  )
  Console.print("its polls: {mean.to_fixed(0)} us on average, and {slowest.to_fixed(0)} at most")

  // Just reading the guest's pages would take milliseconds.
  if call > 100.0 { panic("the call's time depends on the guest's pages") }
  if slowest > 3.0 * mean { panic("the work isn't spread evenly") }
}

// Grants guest 0 a hundred pages and shuts it down, over and over.
fn microseconds_a_round(edit rig: Rig, pages: [Page]) -> F64 {
  expected = Report {
    reusable: [Reusable { guest: 0, pages: pages.sorted() }],
    events: [:shut_down(0)],
  }

  start = Clock.monotonic()
  for _ in 0..rounds {
    rig.grant_all(0, pages)
    rig.shut_down(0)
    first = rig.step()
    if not first.reusable.is_empty() or first.events.has(:shut_down(0)) or rig.step() != expected {
      panic("a round had the wrong reports")
    }
  }

  microseconds_since(start) / F64(rounds)
}

fn check_small_shutdowns(shuffled: [Page]) {
  pages = List.filled_by(100, at => u32(at * 40))
  others = shuffled.filter(page => page >= 4096)
  var small = Rig.with_two_guests(4096), large = Rig.with_two_guests(host_pages)
  large.grant_all(1, others[..host_pages / 2])
  earlier = others[host_pages / 2..][..large_guest_pages]
  large.grant_all(0, earlier)
  for chunk in earlier.chunks(max_backlog) {
    for page in chunk { large.revoke(0, page) }
    large.run_until_idle()
  }

  (on_small, on_large) = best_pair(5, () => {
    (microseconds_a_round(edit small, pages), microseconds_a_round(edit large, pages))
  })

  Console.print(
    "a small guest: {on_small.to_fixed(2)} us, and {on_large.to_fixed(2)} on a large host"
  )
  if on_large > 3.0 * on_small { panic("a shutdown's time depends on the host or the past") }
}

// The call and the first step, which detaches all but the first `stuck_count` devices.
fn microseconds_with_most_devices(stuck_count: Int) -> F64 {
  var rig = Rig(Geometry { pages: 1, guests: 1, devices: most_devices, ring_slots: 1 << 18 })
  rig.attach_devices(most_devices, per_guest: most_devices)
  rig.grant(0, 0)
  for index in 0..stuck_count { rig.wedge(Device(u16(index)), 0) }

  start = Clock.monotonic()
  rig.shut_down(0)
  if rig.step().events.size != most_devices - stuck_count { panic("the events were wrong") }
  microseconds_since(start)
}

// Searching past the stuck devices for each one that has drained would be hundreds of times slower.
fn check_most_devices() {
  (working, half_stuck) = best_pair(3, () => {
    (microseconds_with_most_devices(0), microseconds_with_most_devices(most_devices / 2))
  })

  Console.print(
    "the most devices: {working.to_fixed(0)} us, and {half_stuck.to_fixed(0)} with half stuck"
  )
  if half_stuck > 5.0 * working { panic("stuck devices slow a shutdown") }
}

fn main() {
  var pages = List.filled_by(host_pages, at => u32(at)), rng = random.new(1)
  rng.shuffle(edit pages)
  check_large_shutdown(pages)
  check_small_shutdowns(pages)
  check_most_devices()
}
