// Takes back a million revokes, and then whole backlogs of them. It prints the times, and
// panics if that costs a command, or if a regrant's time depends on the size of the backlog.
import random
import revoke { Report }
import ./support/measuring { best_pair, nanoseconds_each }
import ./support/rig { Rig }

const max_backlog = 65_536

// Guest 0 has the first `granted` pages.
fn with_pages(pages: Int, granted: Int) -> Rig {
  var rig = Rig.with_two_guests(pages)
  for page in 0..granted { rig.grant(0, u32(page)) }
  rig
}

fn check_million_rounds() {
  rounds = 1_000_000
  var rig = with_pages(pages: 4096, granted: 256)
  commands_before = rig.unit.commands_run
  start = Clock.monotonic()
  for round in 0..rounds {
    page = u32(round % 256)
    rig.revoke(0, page)
    if rig.step() != Report {} { panic("something was reported") }
    if not rig.regrant(0, page) { panic("a regrant was too late") }
  }

  Console.print("a revoke, a step and a regrant: {nanoseconds_each(start, rounds).to_fixed(0)} ns")
  rig.unit.settle()
  if rig.unit.commands_run != commands_before { panic("the guard carried out a command") }
  if rig.driver.owned(0) != 256 or rig.driver.backlog(0) != 0 { panic("the counts are wrong") }
}

// Revokes `size` pages and asks for them all back in a shuffled order, until each page has had a
// turn. If `is_half_sent`, the first half are sent to a stalled guard, and so are too late.
fn nanoseconds_a_page(size: Int, is_half_sent: Bool) -> F64 {
  var rig = with_pages(pages: max_backlog, granted: max_backlog), rng = random.new(1)
  var offsets = List.filled_by(size, at => at)
  rng.shuffle(edit offsets)
  sent = if is_half_sent { size / 2 } else { 0 }
  start = Clock.monotonic()
  for turn in 0..max_backlog / size {
    rig.unit.is_stalled = true
    for offset in 0..size {
      rig.revoke(0, u32(turn * size + offset))
      if offset + 1 == sent { rig.step() }
    }

    for offset in offsets {
      if rig.regrant(0, u32(turn * size + offset)) != (offset >= sent) {
        panic("a regrant had the wrong answer")
      }
    }

    rig.unit.is_stalled = false
    if rig.step().reusable.sum(batch => batch.pages.size) != sent or not rig.driver.is_idle() {
      panic("the wrong number of pages came back")
    }
  }

  nanoseconds_each(start, max_backlog)
}

// A search of the backlog would be about 64 times slower in the full one.
fn compare(name: Str, is_half_sent: Bool) {
  (small, full) = best_pair(9, () => {
    (nanoseconds_a_page(1024, is_half_sent), nanoseconds_a_page(max_backlog, is_half_sent))
  })

  Console.print("{name}: {small.to_fixed(1)} ns a page, and {full.to_fixed(1)} in a full backlog")
  if full > 8.0 * small { panic("a regrant's time depends on the backlog") }
}

fn main() {
  check_million_rounds()
  compare("revoking and regranting", is_half_sent: false)
  compare("with half of them too late", is_half_sent: true)
}
