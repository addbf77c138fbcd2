// Feeds the guard's command ring, and tracks how far the guard has got.

import ../guard { Cache, Command, Guard, SlotCount }
import ./completions { Completions }
import ./planning { Plan }
import ./watchdog { Watchdog }

// A place in the stream of commands, which is the count of the guard's marker there. It stands for
// all the commands before that marker.
pub type Ticket = distinct Int

pub type Ring {
  slots: SlotCount,
  // The slots from head up to tail are the guard's.
  head: u32,
  tail: u32,
  // The commands that haven't been written to a slot yet. So a batch may be larger than the ring.
  outbox: Deque<u64> = Deque(),
  markers: Completions,
  watchdog: Watchdog = :idle,
} where head < slots and tail < slots

// The guard's ring has to be empty.
pub fn Ring.new(slots: SlotCount) -> Ring {
  head = Guard.head()
  Ring { slots, head, tail: head, markers: Completions(Guard.guard_completion()) }
}

pub fn Ring.last_issued(self) -> Ticket { Ticket(@markers.issued) }

// The ticket that will stand for the commands that are pushed now.
pub fn Ring.next_ticket(self) -> Ticket { @last_issued() + 1 }

// The guard has carried out, or passed on to a device, every command before this ticket.
pub fn Ring.last_confirmed(self) -> Ticket { Ticket(@markers.confirmed) }

pub fn Ring.push(edit self, command: Command) { @outbox.push_back(command.encode()) }

pub fn Ring.push_plan(edit self, cache: Cache, plan: Plan) {
  match plan {
    :narrow(ranges) => for range in ranges { @push(:invalidate(cache, range)) }
    :total => @push(:flush(cache))
  }
}

// Follows the commands so far with a marker for the guard.
pub fn Ring.mark(edit self) -> Ticket {
  claim result == @last_issued() and result == (old self).next_ticket()
  claim @last_confirmed() == (old self).last_confirmed()

  @push(:mark_guard(@markers.issue()))
  @last_issued()
}

// Reads the guard's progress. Returns true once if the guard has work, and has made no progress for
// `timeout`.
pub fn Ring.observe(edit self, now: MonotonicTime, timeout: Duration) -> Bool {
  // Only the completion register confirms anything. The head and the time don't.
  claim @last_issued() == (old self).last_issued()
  claim @last_confirmed() == (old self).last_confirmed()
    or any Guard.guard_completion() returned number { Int(@last_confirmed()) % (1 << 32) == number }

  // A head that's outside the guard's slots would let us overwrite commands that it hasn't fetched.
  head = Guard.head()
  has_fetched = head < @slots and 0 < @distance(@head, head) <= @distance(@head, @tail)
  if has_fetched { @head = head }

  has_confirmed = @markers.observe(Guard.guard_completion()) > 0
  if has_fetched or has_confirmed { @watchdog = :idle }
  @markers.confirmed < @markers.issued and @watchdog.fires(now, timeout)
}

// Writes as many commands as fit, and then hands them over with one write to the tail.
pub fn Ring.submit(edit self) {
  claim @markers == old @markers

  count = min(@outbox.size, @slots - 1 - @distance(@head, @tail))
  for _ in 0..count {
    Guard.write_slot(@tail, @outbox.pop_front() else panic("count is at most the outbox's size"))
    @tail = if @tail == @slots - 1 { 0 } else { @tail + 1 }
  }

  if count > 0 { Guard.write_tail(@tail) }
}

// How many slots there are from one up to another, going around the ring.
fn Ring.distance(self, from: u32, to: u32) -> Int {
  if from <= to { to - from } else { @slots - from + to }
}
