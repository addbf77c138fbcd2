// Runs the driver against hardware that works, but slowly. Time goes in ticks, with a poll in each.

import ../guard { Device, Geometry, Guard, Page }
import ../revoke { Driver, Options }
import ../simulator { Simulator }

const tick = 100us

// How many ticks the guard and each device take for a command.
data Paces { guard: Int, devices: List<Int> }

// One guest, whose pages are revoked in order.
type Rig {
  unit: Simulator,
  driver: Driver,
  paces: Paces,
  start: MonotonicTime,
  ticks: Int = 0,
  next_page: Page = 0,
}

fn Rig.new(options: Options, take paces: Paces) -> Rig {
  devices = paces.devices.size
  var unit = Simulator(Geometry { pages: 1 << 16, guests: 1, devices, ring_slots: 64 })
  var driver = with Guard = edit unit { Driver(options) }
  start = Clock.monotonic()
  for index in 0..devices { driver.attach(0, Device(u16(index))) }
  while not driver.is_idle() {
    unit.settle()
    _ = with Guard = edit unit { driver.poll(start) }
  }

  Rig { unit, driver, paces, start }
}

// Revokes the next page, unless the backlog is full.
fn Rig.offer_page(edit self) -> ignorable Bool {
  with Guard = edit @unit {
    @driver.grant(0, @next_page, :read_write) catch :page_in_use(_) {}
    @driver.revoke(0, @next_page) catch :backlog_full(_) { return false }
  }

  @next_page += 1
  true
}

// Lets a tick pass, and returns the pages that came back. Nothing is slow enough for an event.
fn Rig.advance(edit self) -> ignorable List<Page> {
  @ticks += 1
  if @ticks % @paces.guard == 0 { @unit.step_guard() }
  for index, pace in @paces.devices {
    if @ticks % pace == 0 { @unit.step_device(Device(u16(index))) }
  }

  report = with Guard = edit @unit { @driver.poll(@start + tick * @ticks) }
  expect report.events.is_empty()
  report.reusable.flat_map(batch => batch.pages)
}

test "a flood of pages takes few commands, even after a trickle to a slow device" {
  var rig = Rig(Options { max_backlog: 1024 }, Paces { guard: 1, devices: [10] })
  for _ in 0..1500 {
    rig.offer_page()
    for _ in 0..4 { rig.advance() }
  }

  flood = 16_384
  end = rig.next_page + flood
  commands_before = rig.unit.commands_run
  while rig.next_page < end {
    while rig.next_page < end and rig.offer_page() {}
    rig.advance()
  }

  while not rig.driver.is_idle() { rig.advance() }
  expect rig.unit.commands_run - commands_before <= flood / 20
}
