// Chooses the cheapest way to get a batch of pages out of a cache.

import ../guard { Cache, Command, Order, Page, Range }

// The limit keeps the cost of 2^32 pages inside an Int.
pub type Cost = Int where 0 <= it <= 1 << 30

// The unit is the caller's choice, since only the ratios matter.
pub data Costs {
  // Sending one range.
  range: Cost = 16,
  // Each page that a range covers although it wasn't revoked, and that may have to be fetched
  // again.
  bystander: Cost = 1,
  // Sending a total flush, and filling the cache again.
  flush: Cost = 1024,
}

pub type Plan = narrow(List<Range>) | total

// The commands that carry out a plan on one cache.
pub spec fn Plan.commands(self, cache: Cache) -> [Command] {
  match self {
    :narrow(ranges) => ranges.map(range => Command.invalidate(cache, range))
    :total => [Command.flush(cache)]
  }
}

pub spec fn Plan.has(self, page: Page) -> Bool {
  match self {
    :narrow(ranges) => any range in ranges { range.has(page) }
    :total => true
  }
}

// The pages have to be in ascending order, with no repeats, for the plan to be the cheapest. It
// covers them in any case. A tie goes to the narrow plan.
pub fn plan(pages: [Page], costs: Costs) -> Plan {
  claim if result is :narrow(ranges) { ranges.size <= pages.size }
  claim every page in pages { result.has(page) }

  (ranges, cost) = cheapest_cover(pages, costs)
  if cost <= costs.flush { :narrow(ranges) } else { :total }
}

spec fn covers(ranges: [Range], pages: [Page]) -> Bool {
  every page in pages {
    any range in ranges { range.has(page) }
  }
}

// A range that has pages in both halves, and whose upper half is still being read. `start` is the
// position of its first page, and `cost_before` is the cost of covering the pages before that.
data Fork { order: Order, start: Size, cost_before: Int }

// The largest range has order 32, so every fork is smaller than this.
const above_every_order = 33

// Aligned ranges form a binary tree, and the cheapest cover of a node is either the node itself or
// the cheapest covers of its halves. Only a node with pages in both halves is worth trying, and
// there is one of those between each two neighbors, so this takes linear time.
fn cheapest_cover(pages: [Page], costs: Costs) -> (List<Range>, Int) {
  claim covers(result.0, pages) and result.0.size <= pages.size

  var ranges = List<Range>(), forks = List<Fork>(), cost = 0
  for at, page in pages {
    // A merge only replaces ranges that lie inside the new one, so no choice can uncover a page.
    invariant covers(ranges, pages[..at]) and ranges.size <= at

    var start = at, cost_before = cost
    ranges.push(Range { first: page, order: 0 })
    cost += costs.range

    // Decide each fork that ends at this page, smallest first. They all end at the last page.
    next_order = pages.get(at + 1).map(next => (page ^ next).bit_width())
    while forks.last() is some(fork) and fork.order < (next_order else above_every_order) {
      (start, cost_before) = (fork.start, fork.cost_before)
      bystanders = (1 << fork.order) - (at + 1 - start)
      merged_cost = cost_before + costs.range + costs.bystander * bystanders
      if merged_cost <= cost {
        widen_last(edit ranges, Range.around(page, fork.order))
        cost = merged_cost
      }

      _ = forks.pop()
    }

    if next_order is some(order) { forks.push(Fork { order, start, cost_before }) }
  }

  (ranges, cost)
}

// Puts `wide` in place of the ranges at the end of the list that lie inside it.
fn widen_last(edit ranges: List<Range>, wide: Range) {
  require ranges.last() is some(last) and is_inside(last, wide)
  claim 1 <= ranges.size <= old ranges.size
  claim every page: Page {
    if any range in old ranges { range.has(page) } {
      any range in ranges { range.has(page) }
    }
  }

  var kept = ranges.size - 1
  while kept > 0 and is_inside(ranges[kept - 1], wide) { kept -= 1 }

  ranges[kept] = wide
  ranges.truncate(kept + 1)
}

fn is_inside(inner: Range, outer: Range) -> Bool {
  outer.first <= inner.first
    and inner.first + inner.page_count() <= outer.first + outer.page_count()
}
