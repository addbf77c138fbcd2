// Grants 16 GiB of 4 KiB pages to guests with four devices each and takes them back, in several
// orders. It prints the times and the commands for each page, and panics if a page is lost or the
// commands are too many. The times include the simulator's, whose caches are empty here.
import random
import revoke { Guest, Page }
import ../guard { Geometry }
import ./support/measuring { nanoseconds_each }
import ./support/rig { Rig }

const page_count = 1 << 22
const devices_each = 4
const pages_between_polls = 512

// The guests own equal runs of pages.
fn owner(page: Page, guests: Int) -> Guest { Guest(u16(page / (page_count / guests))) }

// The pages are granted in the order that they're revoked, unless there's a `grant_order`.
fn measure(
  name: Str,
  pages: [Page],
  guests: Int,
  max_commands_per_page: F64,
  grant_order: [Page]? = none,
) {
  devices = guests * devices_each
  var rig = Rig(
    Geometry { pages: page_count, guests, devices, ring_slots: 4096 },
    first_completion: 0xffff_ff00,
  )

  rig.attach_devices(devices, per_guest: devices_each)
  grant_start = Clock.monotonic()
  for page in grant_order else pages { rig.grant(owner(page, guests), page) }
  to_grant = nanoseconds_each(grant_start, page_count).to_fixed(1)

  start = Clock.monotonic()
  commands_before = rig.unit.commands_run
  for chunk in pages.chunks(pages_between_polls) {
    for page in chunk { rig.revoke(owner(page, guests), page) }
    rig.step()
  }

  rig.run_until_idle()
  to_revoke = nanoseconds_each(start, page_count).to_fixed(1)
  commands = F64(rig.unit.commands_run - commands_before) / F64(pages.size)
  Console.print("{name}: {to_grant} + {to_revoke} ns and {commands.to_fixed(3)} commands a page")
  if rig.released != pages.size { panic("the wrong number of pages came back") }
  if commands > max_commands_per_page { panic("too many commands") }
}

fn main() {
  var pages = List.filled_by(page_count, at => u32(at)), rng = random.new(1)
  measure("in order", pages, 1, 0.02)

  var runs = List.filled_by(page_count / 16, at => at)
  rng.shuffle(edit runs)
  measure("runs of 16", pages.map(page => u32(runs[page / 16] * 16 + page % 16)), 1, 0.33)

  rng.shuffle(edit pages)
  measure("shuffled", pages, 1, 0.02)
  measure("shuffled among 64 guests", pages, 64, 0.15)

  // A page's neighbors in its guest's list are far from the pages that are revoked with it.
  in_order = pages.sorted()
  measure("granted in order, revoked shuffled", pages, 1, 0.02, grant_order: in_order)
  measure("granted shuffled, revoked in order", in_order, 1, 0.02, grant_order: pages)
}
