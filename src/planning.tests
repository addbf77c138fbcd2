fn narrow(ranges: [(Page, Order)]) -> Plan {
  :narrow(ranges.map(((first, order)) => Range { first, order }))
}

test "a run of pages becomes a few aligned ranges" {
  exact = Costs { bystander: 1000 }
  expect plan([], exact) == narrow([])
  expect plan([8, 9, 10, 11], exact) == narrow([(8, 2)])
  expect plan([7, 8, 9, 10, 11, 12], exact) == narrow([(7, 0), (8, 2), (12, 0)])
}

test "a gap is bridged only if that costs no more than another range" {
  costs = Costs { range: 6, bystander: 1 }
  expect plan([0, 7], costs) == narrow([(0, 3)])
  expect plan([0, 8], costs) == narrow([(0, 0), (8, 0)])
}

test "neighbors on both sides of a large boundary stay apart" {
  expect plan([0x7fff_ffff, 0x8000_0000], Costs {}) == narrow([(0x7fff_ffff, 0), (0x8000_0000, 0)])
}

test "the first and last pages fit in one range" {
  expect plan([0, 0xffff_ffff], Costs { bystander: 0 }) == narrow([(0, 32)])
  dearest = Costs { range: 1 << 30, bystander: 1 << 30, flush: 1 << 30 }
  expect plan([0, 0xffff_ffff], dearest) == :total
}

test "scattered pages get a total flush once that is cheaper" {
  pages = List.filled_by(65, at => u32(at * 1000))
  expect plan(pages[..64], Costs {}) is :narrow(ranges) and ranges.size == 64
  expect plan(pages, Costs {}) == :total
}

// The plain version tries every aligned range that has one of the pages.
fn least_cost(pages: [Page], first: Int, size: Int, costs: Costs) -> Int {
  inside = pages.count(page => first <= page < first + size)
  if inside == 0 { return 0 }
  whole = costs.range + costs.bystander * (size - inside)
  if size == 1 { return whole }
  half = size / 2
  min(whole, least_cost(pages, first, half, costs) + least_cost(pages, first + half, half, costs))
}

fn expect_cheapest(pages: [Page], costs: Costs) {
  least = least_cost(pages, 0, 1 << 32, costs)
  match plan(pages, costs) {
    :total => expect costs.flush < least
    :narrow(ranges) => {
      expect pages.all(page => ranges.count(range => range.has(page)) == 1)
      bystanders = ranges.sum(range => range.page_count()) - pages.size
      expect costs.range * ranges.size + costs.bystander * bystanders == least
      expect least <= costs.flush
    }
  }
}

test "no plan is cheaper for any pages" (pages: Set<Page>, costs: Costs) {
  expect_cheapest(pages.keys().sorted(), costs)
}

test "no plan is cheaper for nearby pages" (offsets: Set<u8>, base: u16, range: u8, flush: u8) {
  pages = offsets.keys().sorted().map(offset => u32(base) + u32(offset))
  expect_cheapest(pages, Costs { range, bystander: 2, flush: Int(flush) * 4 })
}

test "no plan is cheaper for any set of ten pages in a row" {
  costs = Costs { range: each(1, 3), bystander: 1, flush: 7 }
  for bits in 0..1 << 10 {
    pages = List.filled_by(10, at => u32(at + 3)).filter(page => (bits >> (page - 3)) & 1 == 1)
    expect_cheapest(pages, costs)
  }
}
