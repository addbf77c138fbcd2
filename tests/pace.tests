// Runs the driver against hardware that works, but slowly. Time goes in ticks, with a poll in each.

import random
import ../guard { Device, Geometry, Guard, Page }
import ../revoke { Costs, Driver, Options }
import ../simulator { Simulator }

const tick = 100us

// How many ticks the guard and each device take for a command.
data Paces { guard: Int, devices: List<Int> }

// One guest, whose pages are revoked in order.
type Rig {
  unit: Simulator,
  driver: Driver,
  paces: Paces,
  start: MonotonicTime,
  ticks: Int = 0,
  next_page: Page = 0,
}

fn Rig.new(options: Options, take paces: Paces) -> Rig {
  devices = paces.devices.size
  var unit = Simulator(Geometry { pages: 1 << 16, guests: 1, devices, ring_slots: 64 })
  var driver = with Guard = edit unit { Driver(options) }
  start = Clock.monotonic()
  for index in 0..devices { driver.attach(0, Device(u16(index))) }
  while not driver.is_idle() {
    unit.settle()
    _ = with Guard = edit unit { driver.poll(start) }
  }

  Rig { unit, driver, paces, start }
}

// Revokes the next page, unless the backlog is full.
fn Rig.offer_page(edit self) -> ignorable Bool {
  with Guard = edit @unit {
    @driver.grant(0, @next_page, :read_write) catch :page_in_use(_) {}
    @driver.revoke(0, @next_page) catch :backlog_full(_) { return false }
  }

  @next_page += 1
  true
}

// Lets a tick pass, and returns the pages that came back. Nothing is slow enough for an event.
fn Rig.advance(edit self) -> ignorable List<Page> {
  @ticks += 1
  if @ticks % @paces.guard == 0 { @unit.step_guard() }
  for index, pace in @paces.devices {
    if @ticks % pace == 0 { @unit.step_device(Device(u16(index))) }
  }

  report = with Guard = edit @unit { @driver.poll(@start + tick * @ticks) }
  expect report.events.is_empty()
  report.reusable.flat_map(batch => batch.pages)
}

test "a flood of pages takes few commands, even after a trickle to a slow device" {
  var rig = Rig(Options { max_backlog: 1024 }, Paces { guard: 1, devices: [10] })
  for _ in 0..1500 {
    rig.offer_page()
    for _ in 0..4 { rig.advance() }
  }

  flood = 16_384
  end = rig.next_page + flood
  commands_before = rig.unit.commands_run
  while rig.next_page < end {
    while rig.next_page < end and rig.offer_page() {}
    rig.advance()
  }

  while not rig.driver.is_idle() { rig.advance() }
  expect rig.unit.commands_run - commands_before <= flood / 20
}

// However the earlier pages were spaced, a page only waits about as long as they would take in full
// batches. Bystanders are free here, so a batch is one range and one marker for each cache.
test "a page waits no longer than the backlog needs, at any pace" (seed: Int) {
  var rng = random.new(seed)
  paces = Paces {
    guard: 1 + rng.below(3),
    devices: List.filled_by(1 + rng.below(3), _ => 1 + rng.below(30)),
  }

  delay = rng.below(10)
  options = Options {
    batch_size: 1 + rng.below(64),
    max_delay: tick * delay,
    max_backlog: 1 + rng.below(200),
    costs: Costs { bystander: 0 },
  }

  // The most ticks that one batch takes by itself, with a poll at each end.
  slowest = paces.devices.max() else panic("there's a device")
  round = 2 * (1 + paces.devices.size) * paces.guard + 2 * slowest + 2
  full_batch = min(options.batch_size, options.max_backlog)

  var rig = Rig(options, paces), deadlines = Deque<Int>()
  for _ in 0..4 {
    // A spell of single pages or of bursts.
    spacing = 1 + rng.below(20)
    burst = if rng.below(2) == 0 { 1 } else { 1 + rng.below(20) }
    for step in 0..500 {
      for _ in 0..if step % spacing == 0 { burst } else { 0 } {
        // Besides the full batches, there's its own, and two small ones may be ahead of it.
        rounds = deadlines.size / full_batch + 3
        if rig.offer_page() { deadlines.push_back(rig.ticks + delay + rounds * round) }
      }

      for _ in rig.advance() { _ = deadlines.pop_front() }
      if deadlines.first() is some(deadline) { expect rig.ticks <= deadline }
    }
  }
}
