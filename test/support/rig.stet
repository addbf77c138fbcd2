// A driver on simulated hardware, for the scripts in test/. Unlike the rig in tests/, it checks
// nothing as it polls, since that would be most of what the scripts timed.

import revoke { Device, Driver, Guest, Options, Page, Report }
import ../../guard { Geometry, Guard }
import ../../simulator { Simulator }

pub type Rig {
  pub unit: Simulator,
  pub driver: Driver,
  now: MonotonicTime,
  // How many pages the steps have reported.
  pub readonly released: Int = 0,
}

pub fn Rig.new(
  geometry: Geometry,
  options: Options = Options {},
  first_completion: u32 = 0,
) -> Rig {
  var unit = Simulator(geometry, first_completion)
  driver = with Guard = edit unit { Driver(options) }
  Rig { unit, driver, now: Clock.monotonic() }
}

// Guest 0 has devices 0 and 1, and guest 1 has device 2.
pub fn Rig.with_two_guests(pages: Int) -> Rig {
  var rig = Rig(Geometry { pages, guests: 2, devices: 4, ring_slots: 4096 })
  rig.attach_devices(3, per_guest: 2)
  rig
}

// Attaches the first `count` devices, to guest 0 and then to each next guest, and waits for them.
pub fn Rig.attach_devices(edit self, count: Int, per_guest: Int) {
  for index in 0..count {
    @driver.attach(Guest(u16(index / per_guest)), Device(u16(index)))
  }

  @run_until_idle()
}

// Lets the hardware settle and then polls, 10us after the last step.
pub fn Rig.step(edit self) -> ignorable Report {
  @now += 10us
  @unit.settle()
  report = with Guard = edit @unit { @driver.poll(@now) }
  @released += report.reusable.sum(batch => batch.pages.size)
  report
}

pub fn Rig.run(edit self, steps: Int) {
  for _ in 0..steps { @step() }
}

pub fn Rig.run_until_idle(edit self) {
  while not @driver.is_idle() { @step() }
}

pub fn Rig.grant(edit self, guest: Guest, page: Page) {
  with Guard = edit @unit { @driver.grant(guest, page, :read_write) }
}

pub fn Rig.grant_all(edit self, guest: Guest, pages: [Page]) {
  for page in pages { @grant(guest, page) }
}

pub fn Rig.revoke(edit self, guest: Guest, page: Page) {
  with Guard = edit @unit { @driver.revoke(guest, page) }
}

// Returns false if it's too late.
pub fn Rig.regrant(edit self, guest: Guest, page: Page) -> Bool {
  with Guard = edit @unit {
    @driver.regrant(guest, page) catch :too_late(_) { return false }
  }

  true
}

pub fn Rig.detach(edit self, device: Device) {
  with Guard = edit @unit { @driver.detach(device) }
}

pub fn Rig.shut_down(edit self, guest: Guest) {
  with Guard = edit @unit { @driver.shut_down(guest) }
}

// Has a device start a transfer that doesn't end until the device recovers.
pub fn Rig.wedge(edit self, device: Device, page: Page) {
  if not @unit.start_transfer(device, page, :read_write) { panic("the transfer was refused") }
  @unit.set_health(device, :wedged)
}

pub fn Rig.wedge_and_detach(edit self, device: Device, page: Page) {
  @wedge(device, page)
  @detach(device)
}

pub fn Rig.recover(edit self, device: Device) { @unit.set_health(device, :working) }
