// Gives each of 256 guests in turn a stuck device that holds 65,536 batches, and shuts it down. It
// prints the process's peak memory, and panics if a page is lost or that reaches 40 MB.
import revoke { Guest, Options }
import ../guard { Geometry }
import ./support/measuring { peak_bytes }
import ./support/rig { Rig }

const guest_count = 256
const page_count = 65_536

fn step_and_count(edit rig: Rig, edit times_reported: [Int]) {
  for batch in rig.step().reusable {
    for page in batch.pages { times_reported[page] += 1 }
  }
}

fn run_guest(edit rig: Rig, guest: Guest, edit times_reported: [Int]) {
  rig.driver.attach(guest, 0)
  while not rig.driver.is_idle() { step_and_count(edit rig, edit times_reported) }
  for page in 0..page_count { rig.grant(guest, u32(page)) }
  rig.wedge_and_detach(0, 0)
  for page in 0..page_count {
    rig.revoke(guest, u32(page))
    step_and_count(edit rig, edit times_reported)
  }

  rig.recover(0)
  rig.shut_down(guest)
  while not rig.driver.is_idle() { step_and_count(edit rig, edit times_reported) }
}

fn main() {
  geometry = Geometry { pages: page_count, guests: guest_count, devices: 1, ring_slots: 4096 }
  var rig = Rig(geometry, Options { batch_size: 1 }), times_reported = List.filled(page_count, 0)
  for index in 0..guest_count {
    run_guest(edit rig, Guest(u16(index)), edit times_reported)
    if times_reported.any(times => times != index + 1) { panic("a page didn't come back once") }
  }

  peak = peak_bytes()
  Console.print("after {guest_count} guests with stuck devices: {peak / 1_000_000} MB at most")
  if peak >= 40_000_000 { panic("guests that were shut down still take memory") }
}
