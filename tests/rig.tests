// A driver on simulated hardware, for the tests that tell one story each. Every poll checks that no
// page that it reports can still be reached.

import ../guard { Geometry, Guard }
import ../revoke { Device, Driver, Guest, Options, Page, Report, Reusable }
import ../simulator { Simulator }

pub const geometry = Geometry { pages: 1 << 14, guests: 2, devices: 3, ring_slots: 8 }

pub data Rig { unit: Simulator, driver: Driver, now: MonotonicTime }

// The completion numbers are about to wrap.
pub fn Rig.new(options: Options = Options {}) -> Rig {
  Rig.on(Simulator(geometry, first_completion: 0xffff_fffe), options)
}

// It has a spare device, and a ring that doesn't fill.
pub fn Rig.roomy(options: Options = Options {}, pages: Int = 4096) -> Rig {
  Rig.on(Simulator(Geometry { pages, guests: 2, devices: 4, ring_slots: 4096 }), options)
}

// Guest 0 has devices 0 and 1, and devices 2 and 3 are spare.
pub fn Rig.with_two_devices(options: Options = Options {}, ring_slots: Int = 4096) -> Rig {
  var unit = Simulator(Geometry { pages: 4096, guests: 2, devices: 4, ring_slots })
  driver = with Guard = edit unit { Driver(options) }
  var rig = Rig { unit, driver, now: Clock.monotonic() }
  for device in [Device(0), 1] { rig.driver.attach(0, device) }
  expect rig.run(1ms).events == [:attached(0), :attached(1)] and rig.driver.is_idle()
  rig
}

// Guest 0 has devices 0 and 1, and guest 1 has device 2.
pub fn Rig.on(take hardware: Simulator, options: Options = Options {}) -> Rig {
  var unit = hardware
  var driver = with Guard = edit unit { Driver(options) }
  driver.attach(0, 0)
  driver.attach(0, 1)
  driver.attach(1, 2)
  var rig = Rig { unit, driver, now: Clock.monotonic() }
  expect rig.run(1ms).events == [:attached(0), :attached(1), :attached(2)]
  rig
}

// Runs the hardware and polls every 10us, and returns all that was reported.
pub fn Rig.run(edit self, time: Duration) -> Report {
  var all = Report {}
  end = @now + time
  while @now < end {
    @unit.settle()
    report = @poll()
    all.reusable.extend(report.reusable)
    all.events.extend(report.events)
    @now += 10us
  }

  all
}

// Runs the hardware and polls once.
pub fn Rig.step(edit self) -> Report { @run(10us) }

pub fn Rig.steps(edit self, count: Int) -> Report { @run(10us * count) }

// Polls once, without letting the hardware work first.
pub fn Rig.poll(edit self) -> Report {
  report = with Guard = edit @unit { @driver.poll(@now) }
  for batch in report.reusable { expect not batch.pages.any(page => @unit.is_reachable(page)) }
  report
}

pub fn Rig.detach(edit self, device: Device) {
  with Guard = edit @unit { @driver.detach(device) }
}

pub fn Rig.shut_down(edit self, guest: Guest) {
  with Guard = edit @unit { @driver.shut_down(guest) }
}

// The two calls that block a device.
pub type Blocking = detach | shut_down

// Blocks one of guest 0's devices.
pub fn Rig.block(edit self, device: Device, call: Blocking) {
  match call {
    :detach => @detach(device)
    :shut_down => @shut_down(0)
  }
}

pub fn Rig.grant(edit self, guest: Guest, page: Page) {
  with Guard = edit @unit { @driver.grant(guest, page, :read_write) }
}

pub fn Rig.revoke(edit self, guest: Guest, page: Page) {
  with Guard = edit @unit { @driver.revoke(guest, page) }
}

pub fn Rig.regrant(edit self, guest: Guest, page: Page) {
  with Guard = edit @unit { @driver.regrant(guest, page) }
}

// Has a device start a transfer that doesn't end until the device recovers.
pub fn Rig.wedge(edit self, device: Device, page: Page) {
  expect @unit.start_transfer(device, page, :read_write)
  @unit.set_health(device, :wedged)
}

// The device is then blocked, and can't drain until it recovers.
pub fn Rig.wedge_and_detach(edit self, device: Device, page: Page) {
  @wedge(device, page)
  @detach(device)
}

// Makes a device work again. It does nothing until the next step.
pub fn Rig.recover(edit self, device: Device) { @unit.set_health(device, :working) }

// Grants each page, has the guest's devices use it, and revokes it.
pub fn Rig.use_and_revoke(edit self, guest: Guest, pages: [Page]) {
  for page in pages {
    @grant(guest, page)
    for index in 0..3 {
      _ = @unit.start_transfer(Device(u16(index)), page, :read_write)
    }

    @revoke(guest, page)
    expect @unit.is_reachable(page)
  }
}

pub fn released(guest: Guest, take pages: List<Page>) -> List<Reusable> {
  [Reusable { guest, pages }]
}
