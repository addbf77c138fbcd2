// Takes pages back from a guest that has a disk and a network card, first while both work, and then
// after the card has stopped answering.
import revoke { Device, Driver, Guest, Options, Page }
import ../guard { Geometry, Guard }
import ../simulator { Simulator }

const guest: Guest = 0
const disk: Device = 0
const card: Device = 1

// Polls until the driver has nothing left to do. Real hardware would need no `settle`, and a real
// caller would pass `Clock.monotonic()`.
fn poll_until_idle(edit driver: Driver, edit unit: Simulator, edit now: MonotonicTime) {
  start = now
  while not driver.is_idle() {
    unit.settle()
    report = with Guard = edit unit { driver.poll(now) }
    for event in report.events { Console.print("  after {now - start}: {event}") }
    for batch in report.reusable {
      Console.print("  after {now - start}: {batch.pages.size} pages are reusable")
    }

    now += 50us
  }
}

// Grants the pages, lets both devices cache their permissions, and revokes them.
fn lend_and_revoke(edit driver: Driver, edit unit: Simulator, pages: [Page]) {
  with Guard = edit unit {
    for page in pages { driver.grant(guest, page, :read_write) }
  }

  for page in pages {
    for device in [disk, card] { _ = unit.start_transfer(device, page, :read_write) }
  }

  with Guard = edit unit {
    for page in pages { driver.revoke(guest, page) }
  }
}

fn main() {
  var unit = Simulator(Geometry { pages: 4096, guests: 1, devices: 2, ring_slots: 64 })
  var driver = with Guard = edit unit { Driver(Options { timeout: 5ms }) }
  var now = Clock.monotonic()

  Console.print("Attaching two devices")
  driver.attach(guest, disk)
  driver.attach(guest, card)
  poll_until_idle(edit driver, edit unit, edit now)

  Console.print("Revoking 1000 pages in a row")
  commands_before = unit.commands_run
  lend_and_revoke(edit driver, edit unit, List.filled_by(1000, at => u32(1024 + at)))
  poll_until_idle(edit driver, edit unit, edit now)
  Console.print("  that took {unit.commands_run - commands_before} commands")

  Console.print("Revoking 3 pages, with device {card} silent")
  unit.set_health(card, :silent)
  lend_and_revoke(edit driver, edit unit, [7, 8, 3000])
  poll_until_idle(edit driver, edit unit, edit now)
}
