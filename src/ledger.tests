import random

fn Ledger.walk(edit self, guest: Guest) -> Page? {
  page = @peek(guest)
  @advance(guest)
  page
}

fn Ledger.rest_of_walk(edit self, guest: Guest) -> List<Page> {
  var pages = List<Page>()
  while @walk(guest) is some(page) { pages.push(page) }
  pages
}

test "a walk goes from the newest page to the oldest, and leaves out any that's removed" {
  pages: List<Page> = [3, 0, 7, 5]
  var ledger = Ledger(pages: 8, guests: 2)
  for at, page in pages { ledger.add(0, page, proof_only(GrantNumber(at + 1))) }
  ledger.add(1, 4, proof_only(GrantNumber(5)))
  ledger.start_walk(0)
  removed = each(pages)
  ledger.remove(0, removed)
  expect ledger.rest_of_walk(0) == pages.reversed().filter(page => page != removed)
  expect ledger.size(0) == 3 and ledger.size(1) == 1
}

test "it matches a plain list for each guest" (seed: Int) {
  var rng = random.new(seed), ledger = Ledger(pages: 8, guests: 2)
  var owned = List.filled(2, List<Page>()), unwalked = List.filled(2, List<Page>())
  for step in 1..=500 {
    index = rng.below(2)
    guest = Guest(u16(index))
    page = u32(rng.below(8))
    match rng.below(8) {
      0..=2 => if not owned.any(pages => pages.has(page)) {
        ledger.add(guest, page, proof_only(GrantNumber(step)))
        owned[index].push(page)
      }
      3..=5 => if owned[index].has(page) {
        ledger.remove(guest, page)
        owned[index].retain(other => other != page)
        unwalked[index].retain(other => other != page)
      }
      6 => expect ledger.walk(guest) == unwalked[index].pop()
      else => {
        expect ledger.rest_of_walk(guest) == unwalked[index].reversed()
        ledger.start_walk(guest)
        unwalked[index] = owned[index]
      }
    }

    expect ledger.size(guest) == owned[index].size
  }
}
