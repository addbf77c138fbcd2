// One guest's devices and revoked pages. This is where pages are batched, and where it's decided
// that a batch is safe to reuse.

part proofs/domain

import sorted/numbers
import ../guard { Device, Guard, Guest, Page }
import ./held { Held, HeldPage }
import ./history { Revocation }
import ./link { Event, GrantNumber, Link }
import ./options { Options }
import ./planning { Costs, Plan }
import ./ring { Ring, Ticket }

data Batch { ticket: Ticket, pages: List<Page> }

pub type Domain {
  pub readonly guest: Guest,
  pub readonly links: List<Link> = [],
  // The pages that are out of the table, and that no invalidation has been sent for.
  unsent: List<Page> = [],
  // The first of those, in the same order. Only `remove_unsent` fills it, so revoking stays cheap.
  index: Set<Page> = Set(),
  unsent_since: MonotonicTime? = none,
  // The batches that have been sent, oldest first.
  batches: Deque<Batch> = Deque(),
  // What's left of older batches, which waits for devices that are leaving.
  held: Held = Held(),
  pub readonly backlog: Size = 0,
  pub readonly is_shutting_down: Bool = false,
}
  claim @backlog == @unsent.size + page_count(@batches) + @held.size
  claim @index.size <= @unsent.size
    and every at in 0..@index.size { @index.keys()[at] == @unsent[at] }
  // No device has two links.
  claim every j in 0..@links.size {
    every i in 0..j { @links[i].device != @links[j].device }
  }
  claim if @is_shutting_down {
    every link in @links { link.is_leaving() }
  }
  claim every method { @guest == old @guest }
  claim every method except [start_shutdown, end_shutdown] {
    @is_shutting_down == old @is_shutting_down
  }
  claim every method except [add_link, remove_drained_link] { @has_devices_of(old self) }
  claim every method except [add_link, watch_links] {
    every device: Device { @waits_for(device) == (old self).waits_for(device) }
  }
  claim every method except [add_link, block, start_shutdown, watch_links] {
    every device: Device {
      every number: GrantNumber {
        not @has_blocked(device, number) or (old self).has_blocked(device, number)
      }
    }
  }
  claim every method except [add_link] {
    @follows(old self) and @has_only_believed_registers(old self)
  }
  claim every method except [add_unsent, remove_unsent, release_batch] {
    every page: Page { @times_waiting(page) == (old self).times_waiting(page) }
  }

spec fn page_count(batches: Deque<Batch>) -> Int { batches.map(batch => batch.pages.size).sum() }

spec fn times_in(batches: Deque<Batch>, page: Page) -> Int {
  batches.items().sum(batch => batch.pages.count_of(page))
}

// How many times a page is in the backlog.
pub spec fn Domain.times_waiting(self, page: Page) -> Int {
  claim result >= 0

  @unsent.count_of(page) + times_in(@batches, page) + @held.times_held(page)
}

pub spec fn Domain.is_unsent(self, page: Page) -> Bool { @unsent.has(page) }

// Nothing differs but how much of `unsent` has been indexed.
pub spec fn Domain.is_same_as(self, other: Domain) -> Bool {
  identical(self, Domain { ..other, index: @index })
}

pub spec fn Domain.has_device(self, device: Device) -> Bool {
  any link in @links { link.device == device }
}

// Whether a batch has to hear from this device.
pub spec fn Domain.waits_for(self, device: Device) -> Bool {
  opaque
  any link in @links { link.device == device and link.state != :drained }
}

pub spec fn Domain.has_devices_of(self, other: Domain) -> Bool {
  @links.size == other.links.size and every at, link in @links {
    link.device == other.links[at].device and link.guest == other.links[at].guest
  }
}

pub spec fn Domain.is_in_step(self, ring: Ring) -> Bool {
  every link in @links { link.is_in_step(ring) }
}

// Whether the guard has confirmed that it dropped a revoked page, and no device can still use it.
pub spec fn Domain.has_dropped(self, revocation: Revocation, ring: Ring) -> Bool {
  revocation.is_done_by_guard(ring.history(), ring.markers.answered())
    and every link in @links { link.has_dropped(revocation, ring) }
}

// There's no new link, and a link's count of answers has only moved to what its register said.
pub spec fn Domain.has_only_believed_registers(self, earlier: Domain) -> Bool {
  every link in @links {
    any before in earlier.links {
      before.device == link.device
        and before.joined == link.joined
        and link.has_only_believed_register(before)
    }
  }
}

// Whether the device is draining, and this was the last grant before it was blocked.
pub spec fn Domain.has_blocked(self, device: Device, last_grant: GrantNumber) -> Bool {
  opaque
  any link in @links {
    link.device == device and link.state == :draining(last_grant)
  }
}

// A device that's draining has the number that it had, or has just been blocked and has this one.
pub spec fn Domain.has_noted_blocks(self, earlier: Domain, last_grant: GrantNumber) -> Bool {
  every device: Device {
    every number: GrantNumber {
      not @has_blocked(device, number)
        or earlier.has_blocked(device, number)
        or number == last_grant
    }
  }
}

pub fn Domain.new(guest: Guest) -> Domain { Domain { guest } }

// Whether there's nothing for a poll to do.
pub fn Domain.is_idle(self) -> Bool {
  claim if result {
    every page: Page { @times_waiting(page) == 0 }
  }

  @backlog == 0 and not @is_shutting_down and @links.all(link => link.is_idle())
}

pub fn Domain.add_link(edit self, take link: Link) {
  proved require not @has_device(link.device) and not @is_shutting_down
  claim identical(self, Domain { ..old self, links: old @links + [link] })

  @links.push(link)
}

pub fn Domain.block(edit self, device: Device, last_grant: GrantNumber) {
  claim @has_noted_blocks(old self, last_grant)

  edit link = @links.first_where(each => each.device == device)
    else panic("an attached device has a link in its guest's domain")

  link.block(last_grant)
}

// Blocks every device. One that's already leaving keeps its own moment.
pub fn Domain.start_shutdown(edit self, last_grant: GrantNumber) {
  claim identical(self, Domain { ..old self, links: @links, is_shutting_down: true })
  claim @has_noted_blocks(old self, last_grant)
  claim every link in old @links {
    link.is_leaving() or Guard.write_device(link.device, none) called
  }

  claim every ring: Ring {
    if (old self).is_in_step(ring) { @is_in_step(ring) }
  }

  claim every ticket: Int {
    if (old self).is_within(ticket) { @is_within(ticket) }
  }

  claim every ring: Ring {
    every revocation: Revocation {
      if (old self).tracks(revocation, ring) { @tracks(revocation, ring) }
    }
  }

  for edit link in @links { link.block(last_grant) }
  @is_shutting_down = true
}

// It starts afresh, since a list that has been emptied still has the memory that it once needed.
pub fn Domain.end_shutdown(edit self) {
  proved require @links.is_empty() and every page: Page { @times_waiting(page) == 0 }
  claim every ring: Ring {
    every revocation: Revocation {
      if (old self).tracks(revocation, ring) { @tracks(revocation, ring) }
    }
  }

  self = Domain(@guest)
}

pub fn Domain.watch_links(
  edit self,
  last_confirmed: Ticket,
  last_grant: GrantNumber,
  now: MonotonicTime,
  timeout: Duration,
  edit events: List<Event>,
) {
  claim every ring: Ring {
    if (old self).is_in_step(ring) { @is_in_step(ring) }
  }

  claim every ticket: Int {
    if (old self).is_within(ticket) { @is_within(ticket) }
  }

  claim every device: Device {
    not (old self).waits_for(device) or @waits_for(device) or Guard.is_drained(device) returned true
  }

  claim @has_noted_blocks(old self, last_grant)
  claim every guest: Guest {
    events.count_of(:shut_down(guest)) == (old events).count_of(:shut_down(guest))
  }

  for edit link in @links {
    if link.watch(last_confirmed, last_grant, now, timeout) is some(event) { events.push(event) }
  }
}

// A batch stops waiting for a device that has no link, so only a drained one may be removed. The
// search starts at `at` and leaves it where it stopped, so that removing them all takes one pass.
pub fn Domain.remove_drained_link(edit self, edit at: Size) -> Link? {
  claim if result is some(link) { link.state == :drained } else { identical(self, old self) }
  claim every link in old @links {
    link.state == :drained or any kept in @links { identical(kept, link) }
  }

  at += try @links[at..].find_where(link => link.state == :drained)
  @links.swap_remove(at)
}

// The page has to be out of the table already, or a cache could fetch it again.
pub fn Domain.add_unsent(edit self, page: Page) {
  claim @unsent == old @unsent + [page] and @backlog == old @backlog + 1
  claim every other: Page {
    @times_waiting(other) == (old self).times_waiting(other) + if other == page { 1 } else { 0 }
  }

  @unsent.push(page)
  @backlog += 1
}

// Takes a page out of the backlog, or returns false if it isn't waiting to be sent. An unsent
// page is indexed at most once, so this takes constant time on average.
pub fn Domain.remove_unsent(edit self, page: Page) -> Bool {
  proved require every other: Page { @times_waiting(other) <= 1 }
  claim result == (old self).is_unsent(page)
  claim result or @is_same_as(old self)
  claim @backlog == old @backlog - Int(result) and identical(@links, old @links)
  claim every other: Page {
    @times_waiting(other) == (old self).times_waiting(other) - Int(result and other == page)
  }

  claim every ring: Ring {
    every revocation: Revocation {
      if revocation.page != page and (old self).tracks(revocation, ring) {
        @tracks(revocation, ring)
      }
    }
  }

  prove every j in 0..@unsent.size {
    every i in 0..j { @unsent[i] != @unsent[j] }
  }

  for next in @index.size..@unsent.size {
    invariant @index.size == next and every at in 0..next { @index.keys()[at] == @unsent[at] }

    @index.add(@unsent[next])
  }

  at = @index.position(page) else return false

  prove @unsent[at] == page

  // Both move their last page into the gap.
  @index.swap_remove(page)
  @unsent.swap_remove(at)
  @backlog -= 1
  if @unsent.is_empty() { @unsent_since = none }
  true
}

// Starts the unsent pages' wait for `max_delay`, if there are any and it hasn't started.
pub fn Domain.start_delay(edit self, now: MonotonicTime) {
  claim identical(self, Domain { ..old self, unsent_since: @unsent_since })
  claim @unsent_since
    == if @unsent.is_empty() or old @unsent_since is not none { old @unsent_since } else { now }

  if not @unsent.is_empty() and @unsent_since is none { @unsent_since = now }
}

// Whether to send the unsent pages as a batch now.
pub fn Domain.is_due(self, last_confirmed: Ticket, now: MonotonicTime, options: Options) -> Bool {
  claim result
    == (not @unsent.is_empty()
      and not (@batches.last() is some(batch) and batch.ticket > last_confirmed)
      and (@is_shutting_down
        or @unsent.size >= options.batch_size
        or @unsent.size + @held.size >= options.max_backlog
        or (now - (@unsent_since else now) >= options.max_delay
          and every link in @links { not link.is_behind() })))

  if @unsent.is_empty() { return false }

  // A guest has one batch at a time waiting for the guard. That bounds the outbox, gives each guest
  // a turn, and makes batches larger when the guard is slow.
  if @batches.last() is some(batch) and batch.ticket > last_confirmed { return false }

  // A shutdown's batch has all the pages that there's room for, so it doesn't wait for more.
  if @is_shutting_down { return true }

  // A batch can't outgrow the room that held pages leave, so it's full at that size too. Other sent
  // pages don't count, since they will soon make room.
  if @unsent.size >= min(options.batch_size, options.max_backlog - @held.size) { return true }

  // One that isn't full also waits for a device that's behind, or small batches would fill the
  // backlog, and each would only make room for another.
  now - (@unsent_since else now) >= options.max_delay and not @links.any(link => link.is_behind())
}

pub fn Domain.send_batch(edit self, costs: Costs, edit ring: Ring) {
  proved require @is_in_step(ring) and @is_within(ring.markers.issued)
  claim @is_in_step(ring) and @is_within(ring.markers.issued)
  claim ring.extends(old ring) and (old self).marks_only_its_devices(old ring, ring)
  claim every revocation: Revocation {
    if (old self).tracks(revocation, old ring) { @tracks(revocation, ring) }
  }

  claim @unsent.is_empty() and @batches.size == old @batches.size + 1
  claim @batches.last() is some(batch)
    and is_permutation(batch.pages, old @unsent)
    and batch.ticket > ring.last_confirmed()

  var pages = replace(edit @unsent, [])
  @index = Set()
  @unsent_since = none
  numbers.sort_u32s(edit pages)
  plan = planning.plan(pages, costs)

  // The guard's cache goes first, or a device could fetch an old permission from it again.
  ring.push_plan(:of_guard(@guest), plan)
  prove (old self).is_planned(old ring, plan, ring)
  spec after_guard = ring
  for done, edit link in @links {
    invariant ring.extends(after_guard) and ring.markers == (old ring).markers
    invariant @has_asked(done, ring, old self, old ring)
    invariant @has_devices_of(old self) and @follows(old self)
    invariant @is_in_step(ring) and (old self).marks_only_its_devices(old ring, ring)

    link.send(plan, edit ring)
  }

  spec before_mark = ring
  @batches.push_back(Batch { ticket: ring.mark(), pages })
  proof batch_is_tracked(old self, old ring, before_mark, self, ring)
}

// Removes the oldest batch, if it waits for nothing but devices that are leaving. Returns the pages
// that nothing can reach any more, which may be none of them, and holds the rest. `grants` has the
// number of each page's latest grant.
pub fn Domain.release_batch(
  edit self,
  last_confirmed: Ticket,
  grants: [GrantNumber],
) -> List<Page>? {
  claim (result is not none)
    == (old @batches.first() is some(batch)
      and batch.ticket <= last_confirmed
      and every link in @links { link.is_leaving() or batch.ticket <= link.cleared })

  claim if result is some(pages) {
    batch = (old @batches)[0]
    pages == batch.pages.filter(page => not held.is_held(page, batch.ticket, grants, @links))
      and @backlog == old @backlog - pages.size
  } else {
    identical(self, old self)
  }

  claim if result is some(pages) {
    every page: Page {
      @times_waiting(page) == (old self).times_waiting(page) - pages.count_of(page)
    }
  }

  claim every ring: Ring {
    every revocation: Revocation {
      if last_confirmed <= ring.last_confirmed()
          and (old self).tracks(revocation, ring)
          and (old self).knows_grant(revocation, ring, grants) {
        @tracks(revocation, ring)
      }
    }
  }

  ticket = (try @batches.first()).ticket
  if ticket > last_confirmed
      or not @links.all(link => link.is_leaving() or link.is_done_with_batch(ticket)) {
    return none
  }

  batch = try @batches.pop_front()
  pages = @held.sift(ticket, batch.pages, grants, @links)
  @backlog -= pages.size
  pages
}

// Puts the held pages that no device holds any more back in their batches, for `release_batch`.
pub fn Domain.restore_unheld(edit self) {
  claim identical(self, Domain { ..old self, batches: @batches, held: @held })
  claim every ring: Ring {
    every revocation: Revocation {
      if (old self).tracks(revocation, ring) { @tracks(revocation, ring) }
    }
  }

  put_in_front(edit @batches, @held.remove_unheld(@links))
  prove every batch in old @batches {
    every page in batch.pages { is_in(@batches, HeldPage { ticket: batch.ticket, page }) }
  }
}

// The pages have to be from older batches than any that's there.
fn put_in_front(edit batches: Deque<Batch>, take pages: List<HeldPage>) {
  claim page_count(batches) == page_count(old batches) + (old pages).size
  claim every page: Page {
    times_in(batches, page)
      == times_in(old batches, page) + (old pages).count(each => each.page == page)
  }

  claim every each: HeldPage {
    is_in(batches, each) == (is_in(old batches, each) or (old pages).has(each))
  }

  // The newest batch goes in first, and each batch's pages go in in ascending order.
  pages.sort_by(each => (-Int(each.ticket), each.page))
  for at, next in pages {
    invariant page_count(batches) == page_count(old batches) + at
    invariant every page: Page {
      times_in(batches, page)
        == times_in(old batches, page) + pages[..at].count(each => each.page == page)
    }

    invariant every each: HeldPage {
      is_in(batches, each) == (is_in(old batches, each) or pages[..at].has(each))
    }

    if edit batches.first() is some(batch) and batch.ticket == next.ticket {
      batch.pages.push(next.page)
    } else {
      batches.push_front(Batch { ticket: next.ticket, pages: [next.page] })
    }
  }
}

spec fn is_in(batches: Deque<Batch>, each: HeldPage) -> Bool {
  any batch in batches { batch.ticket == each.ticket and batch.pages.has(each.page) }
}
