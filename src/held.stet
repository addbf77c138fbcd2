// The pages that wait only for devices that are leaving, which may take forever. They are kept so
// that the time to find the ones that can come back doesn't depend on how many can't.

import ../guard { Page }
import ./link { GrantNumber, Link }
import ./ring { Ticket }

// A page, and the batch that it was sent in.
pub data HeldPage { ticket: Ticket, page: Page }

// Pages that the same devices have missed, oldest batch first. So a device that holds one of them
// holds all that are behind it. `grant` stands for each page's own, and is the last grant of the
// first of its holders to be blocked. That bounds the number of queues by the devices, however
// many pages there are.
type Queue { grant: GrantNumber, pages: Deque<HeldPage> }

pub type Held { queues: List<Queue> = [] }

pub fn Held.new() -> Held { Held {} }

// Keeps those of a batch's pages that a draining device holds, and returns the rest. `grants` has
// the number of each page's latest grant. Batches have to come oldest first.
pub fn Held.sift(
  edit self,
  ticket: Ticket,
  take pages: List<Page>,
  grants: [GrantNumber],
  links: [Link],
) -> List<Page> {
  var last_grants = links.filter_map(link => link.last_grant_held(ticket))
  if last_grants.is_empty() { return pages }
  last_grants.sort()

  var rest = List<Page>()
  for page in pages {
    missed_by = last_grants.partition_point(last_grant => last_grant < grants[page])
    match last_grants.get(missed_by) {
      some(grant) => @add(HeldPage { ticket, page }, grant)
      none => rest.push(page)
    }
  }

  rest
}

fn Held.add(edit self, held: HeldPage, grant: GrantNumber) {
  if edit @queues.last_where(queue => queue.grant == grant) is some(queue) {
    queue.pages.push_back(held)
  } else {
    @queues.push(Queue { grant, pages: Deque.of([held]) })
  }
}

// Removes and returns the pages that none of these links holds, in no particular order.
pub fn Held.remove_unheld(edit self, links: [Link]) -> List<HeldPage> {
  var unheld = List<HeldPage>()
  for edit queue in @queues {
    cleared = links.filter_map(link => link.holds_after(queue.grant)).min()
    while queue.pages.first() is some(held) and held.ticket <= (cleared else held.ticket) {
      unheld.push(held)
      queue.pages.pop_front()
    }
  }

  @queues.retain(queue => not queue.pages.is_empty())
  unheld
}
