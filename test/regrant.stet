// Takes back a million revokes, and then whole backlogs of them. It prints the times, and
// panics if that costs a command, or if a regrant's time depends on the size of the backlog.
import random
import revoke { Device, Driver, Guest, Page, Report }
import ../guard { Geometry, Guard }
import ../simulator { Simulator }

const max_backlog = 65_536

type Rig { unit: Simulator, driver: Driver, now: MonotonicTime }

// Guest 0 has devices 0 and 1 and the first `granted` pages, and guest 1 has device 2.
fn Rig.new(pages: Int, granted: Int) -> Rig {
  var unit = Simulator(Geometry { pages, guests: 2, devices: 4, ring_slots: 4096 })
  driver = with Guard = edit unit { Driver() }
  var rig = Rig { unit, driver, now: Clock.monotonic() }
  for index in 0..3 { rig.driver.attach(Guest(u16(index / 2)), Device(u16(index))) }
  while not rig.driver.is_idle() { _ = rig.step() }
  with Guard = edit rig.unit {
    for page in 0..granted { rig.driver.grant(0, u32(page), :read_write) }
  }

  rig
}

fn Rig.step(edit self) -> Report {
  @now += 10us
  @unit.settle()
  with Guard = edit @unit { @driver.poll(@now) }
}

fn Rig.revoke(edit self, page: Page) {
  with Guard = edit @unit { @driver.revoke(0, page) }
}

// Returns false if it's too late.
fn Rig.regrant(edit self, page: Page) -> Bool {
  with Guard = edit @unit {
    @driver.regrant(0, page) catch :too_late(_) { return false }
  }

  true
}

fn nanoseconds_each(start: MonotonicTime, count: Int) -> F64 {
  (Clock.monotonic() - start).float_seconds() * 1e9 / F64(count)
}

fn check_million_rounds() {
  rounds = 1_000_000
  var rig = Rig(pages: 4096, granted: 256)
  commands_before = rig.unit.commands_run
  start = Clock.monotonic()
  for round in 0..rounds {
    page = u32(round % 256)
    rig.revoke(page)
    if rig.step() != Report {} { panic("something was reported") }
    if not rig.regrant(page) { panic("a regrant was too late") }
  }

  Console.print("a revoke, a step and a regrant: {nanoseconds_each(start, rounds).to_fixed(0)} ns")
  rig.unit.settle()
  if rig.unit.commands_run != commands_before { panic("the guard carried out a command") }
  if rig.driver.owned(0) != 256 or rig.driver.backlog(0) != 0 { panic("the counts are wrong") }
}

// Revokes `size` pages and asks for them all back in a shuffled order, until each page has had a
// turn. If `is_half_sent`, the first half are sent to a stalled guard, and so are too late.
fn nanoseconds_a_page(size: Int, is_half_sent: Bool) -> F64 {
  var rig = Rig(pages: max_backlog, granted: max_backlog), rng = random.new(1)
  var offsets = List.filled_by(size, at => at)
  rng.shuffle(edit offsets)
  sent = if is_half_sent { size / 2 } else { 0 }
  start = Clock.monotonic()
  for turn in 0..max_backlog / size {
    rig.unit.is_stalled = true
    for offset in 0..size {
      rig.revoke(u32(turn * size + offset))
      if offset + 1 == sent { _ = rig.step() }
    }

    for offset in offsets {
      if rig.regrant(u32(turn * size + offset)) != (offset >= sent) {
        panic("a regrant had the wrong answer")
      }
    }

    rig.unit.is_stalled = false
    if rig.step().reusable.sum(batch => batch.pages.size) != sent or not rig.driver.is_idle() {
      panic("the wrong number of pages came back")
    }
  }

  nanoseconds_each(start, max_backlog)
}

// A search of the backlog would be about 64 times slower in the full one. The best of several runs
// leaves out the machine's own pauses.
fn compare(name: Str, is_half_sent: Bool) {
  var small = F64.infinity(), full = F64.infinity()
  for _ in 0..9 {
    small = min(small, nanoseconds_a_page(1024, is_half_sent))
    full = min(full, nanoseconds_a_page(max_backlog, is_half_sent))
  }

  Console.print("{name}: {small.to_fixed(1)} ns a page, and {full.to_fixed(1)} in a full backlog")
  if full > 8.0 * small { panic("a regrant's time depends on the backlog") }
}

fn main() {
  check_million_rounds()
  compare("revoking and regranting", is_half_sent: false)
  compare("with half of them too late", is_half_sent: true)
}
