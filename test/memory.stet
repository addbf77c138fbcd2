// Gives each of 256 guests in turn a stuck device that holds 65,536 batches, and shuts it down. It
// prints the process's peak memory, and panics if a page is lost or that reaches 40 MB.
import revoke { Driver, Guest, Options }
import unix { Process }
import ../guard { Geometry, Guard }
import ../simulator { Simulator }

const guest_count = 256
const page_count = 65_536

type Rig { unit: Simulator, driver: Driver, now: MonotonicTime, times_reported: List<Int> }

fn Rig.step(edit self) {
  @now += 10us
  @unit.settle()
  report = with Guard = edit @unit { @driver.poll(@now) }
  for batch in report.reusable {
    for page in batch.pages { @times_reported[page] += 1 }
  }
}

fn Rig.run_guest(edit self, guest: Guest) {
  @driver.attach(guest, 0)
  while not @driver.is_idle() { @step() }
  with Guard = edit @unit {
    for page in 0..page_count { @driver.grant(guest, u32(page), :read_write) }
  }

  if not @unit.start_transfer(0, 0, :read_write) { panic("the transfer was refused") }
  @unit.set_health(0, :wedged)
  with Guard = edit @unit { @driver.detach(0) }
  for page in 0..page_count {
    with Guard = edit @unit { @driver.revoke(guest, u32(page)) }
    @step()
  }

  @unit.set_health(0, :working)
  with Guard = edit @unit { @driver.shut_down(guest) }
  while not @driver.is_idle() { @step() }
}

fn main() {
  var unit =
    Simulator(Geometry { pages: page_count, guests: guest_count, devices: 1, ring_slots: 4096 })
  driver = with Guard = edit unit { Driver(Options { batch_size: 1 }) }
  var rig = Rig { unit, driver, now: Clock.monotonic(), times_reported: List.filled(page_count, 0) }
  for index in 0..guest_count {
    rig.run_guest(Guest(u16(index)))
    if rig.times_reported.any(times => times != index + 1) { panic("a page didn't come back once") }
  }

  :ok(_, _, peak) = Process.resource_usage() else panic("the peak memory can't be read")
  Console.print("after {guest_count} guests with stuck devices: {peak / 1_000_000} MB at most")
  if peak >= 40_000_000 { panic("guests that were shut down still take memory") }
}
