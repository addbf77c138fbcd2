// Times a guest that has stuck devices, first with no pages held and then with many. It panics if a
// page is lost or the held pages slow the polls. A poll that looked at each held page would be tens
// or hundreds of times slower.
import revoke { Device, Options, Refusal }
import ../guard { Geometry }
import ./support/measuring { best_pair, nanoseconds_each }
import ./support/rig { Rig }

const early_count = 60_000
const later_count = 1 << 20
const pages_between_polls = 64
const stuck_count = 1024

fn with_devices(devices: Int) -> Rig {
  pages = early_count + 1 + later_count
  var rig = Rig(Geometry { pages, guests: 1, devices, ring_slots: 4096 }, Options { max_delay: 0s })
  rig.attach_devices(devices, per_guest: devices)
  rig
}

fn replug(edit rig: Rig, device: Device) {
  rig.detach(device)
  rig.run(2)
  rig.driver.attach(0, device)
  rig.run(2)
}

// Each held page is a batch of its own. If `replugs`, the working device keeps leaving and coming
// back, so the held pages are granted at many of its moments, and many polls see it drain.
fn nanoseconds_a_page(holds_pages: Bool, replugs: Bool) -> F64 {
  held_count = if holds_pages { early_count } else { 0 }
  var rig = with_devices(2)
  for page in 0..=early_count {
    rig.grant(0, u32(page))
    if replugs { replug(edit rig, 1) }
  }

  rig.wedge_and_detach(0, 0)
  for page in 0..held_count {
    rig.revoke(0, u32(page))
    rig.step()
    if replugs { replug(edit rig, 1) }
  }

  start = Clock.monotonic()
  for count in 1..=later_count {
    rig.grant(0, u32(early_count + count))
    rig.revoke(0, u32(early_count + count))
    if count % pages_between_polls == 0 {
      rig.step()
      if replugs { replug(edit rig, 1) }
    }
  }

  rig.run(100)
  nanoseconds = nanoseconds_each(start, later_count)
  if rig.released != later_count or rig.driver.backlog(0) != held_count {
    panic("the wrong number of pages came back")
  }

  rig.recover(0)
  rig.step()
  if rig.released != later_count + held_count { panic("the held pages didn't come back") }
  nanoseconds
}

// Each device is stuck on a page that was granted after the one before it was blocked, so no two
// pages have the same holders. They drain one at a time, and the last holds every page to the end.
fn nanoseconds_a_drain(holds_pages: Bool) -> F64 {
  var rig = with_devices(stuck_count)
  for index in 0..stuck_count {
    rig.grant(0, u32(index))
    rig.wedge_and_detach(Device(u16(index)), u32(index))
    if holds_pages { rig.revoke(0, u32(index)) }
  }

  rig.run(2)
  start = Clock.monotonic()
  for index in 0..stuck_count {
    if rig.released != 0 { panic("a page came back too soon") }
    rig.recover(Device(u16(index)))
    rig.step()
  }

  if not rig.driver.is_idle() { panic("the held pages didn't come back") }
  nanoseconds_each(start, stuck_count)
}

fn compare(name: Str, nanoseconds: fn(Bool) -> F64 fails Refusal) {
  (without, with_held) = best_pair(5, () => (nanoseconds(false), nanoseconds(true)))
  Console.print("{name}: {without.to_fixed(1)} ns, and {with_held.to_fixed(1)} with pages held")
  if with_held > 3.0 * without { panic("held pages slow the polls") }
}

fn main() {
  compare(
    "a page, behind a stuck device",
    holds_pages => nanoseconds_a_page(holds_pages, replugs: false),
  )
  compare(
    "a page, as another comes and goes",
    holds_pages => nanoseconds_a_page(holds_pages, replugs: true),
  )
  compare("a drain, among many stuck devices", nanoseconds_a_drain)
}
