// Gives 65,536 guests random lives that each end in a shutdown, first all with one number and then
// each with its own. It panics if the numbers raise the process's peak memory, as even the smallest
// allocation that each kept would.
import random
import revoke { Device, Driver, Guest, Options, Page, Refusal }
import ../guard { Command, Geometry, Guard, Permission }
import ./support/measuring { peak_bytes }

const guest_count = 1 << 16
const device_count = 4
const page_count = 8

// Hardware that works at once, apart from its stuck devices. Unlike the simulator, it has no caches
// that would take memory for each guest.
type Unit {
  tail: u32 = 0,
  completion: u32 = 0,
  device_completions: [u32; device_count] = [0; device_count],
  is_stuck: [Bool; device_count] = [false; device_count],
}

Unit is Guard {
  fn geometry(self) -> Geometry {
    Geometry { pages: page_count, guests: guest_count, devices: device_count, ring_slots: 64 }
  }

  fn write_slot(edit self, _slot: u32, word: u64) {
    match Command.decode(word) else panic("a slot holds no command") {
      :mark_guard(number) => @completion = number
      :mark_device(device, number) => if not @is_stuck[Int(device)] {
        @device_completions[Int(device)] = number
      }
      :invalidate(_, _) | :flush(_) => {}
    }
  }

  fn write_page(self, _page: Page, _entry: Permission?) {}
  fn write_device(self, _device: Device, _entry: Guest?) {}
  fn write_tail(edit self, slot: u32) { @tail = slot }
  fn is_drained(self, device: Device) -> Bool { not @is_stuck[Int(device)] }
  fn head(self) -> u32 { @tail }
  fn guard_completion(self) -> u32 { @completion }
  fn device_completion(self, device: Device) -> u32 { @device_completions[Int(device)] }
}

// The other scripts' rig only runs on the simulator.
type Rig { unit: Unit, driver: Driver, now: MonotonicTime }

fn Rig.poll(edit self) {
  @now += 10us
  _ = with Guard = edit @unit { @driver.poll(@now) }
}

fn Rig.take_random_step(edit self, guest: Guest, edit rng: random.Rng) fails Refusal {
  device = Device(u16(rng.below(device_count)))
  page = u32(rng.below(page_count))
  match rng.below(16) {
    0..=1 => @driver.attach(guest, device)
    2 => with Guard = edit @unit { @driver.detach(device) }
    3 => @unit.is_stuck[Int(device)] = rng.below(2) == 0
    4..=6 => with Guard = edit @unit { @driver.grant(guest, page, :read_write) }
    7..=10 => with Guard = edit @unit { @driver.revoke(guest, page) }
    11..=12 => with Guard = edit @unit { @driver.regrant(guest, page) }
    else => @poll()
  }
}

fn Rig.run_guest(edit self, guest: Guest, seed: Int) {
  var rng = random.new(seed)
  for _ in 0..100 {
    @take_random_step(guest, edit rng) catch _ {}  // A call that's refused changes nothing.
  }

  with Guard = edit @unit { @driver.shut_down(guest) }
  for _ in 0..rng.below(4) { @poll() }
  @unit.is_stuck = [false; device_count]
  while not @driver.is_idle() { @poll() }
}

fn main() {
  var unit = Unit {}
  options = Options { batch_size: 2, max_delay: 20us, timeout: 50us }
  driver = with Guard = edit unit { Driver(options) }
  var rig = Rig { unit, driver, now: Clock.monotonic() }

  // `Driver()` allocates a table of zeros for all the guests, which the system only counts once
  // it's written. Shutting down a guest that has nothing writes its entry.
  for index in 0..guest_count {
    with Guard = edit rig.unit { rig.driver.shut_down(Guest(u16(index))) }
    rig.poll()
  }

  for seed in 0..guest_count { rig.run_guest(0, seed) }
  with_one_number = peak_bytes()
  for seed in 0..guest_count { rig.run_guest(Guest(u16(seed)), seed) }
  bytes_each = (peak_bytes() - with_one_number) / guest_count
  Console.print("a number that was shut down: {bytes_each} bytes more than one that was never used")
  if bytes_each >= 8 { panic("guests that were shut down still take memory") }
}
