// Feeds the guard's command ring, and tracks how far the guard has got.

import ../guard { Cache, Command, Device, Guard, Page, SlotCount }
import ./completions { Completions }
import ./history { Revocation, Unit, drops, marker_numbers }
import ./planning { Plan }
import ./watchdog { Watchdog }

// A place in the stream of commands, which is the count of the guard's marker there. It stands for
// all the commands before that marker.
pub type Ticket = distinct Int

// The commands that haven't been written to a slot yet. So a batch may be larger than the ring.
type Outbox {
  words: Deque<u64> = Deque(),
  // Every command that was ever pushed, in order.
  history: ProofOnly<List<Command>> = proof_only([]),
}
  // The commands leave in the order that they came in, and none is lost or changed.
  claim @words.size <= @history.size
  claim every at in 0..@words.size {
    @words[at] == @history[@history.size - @words.size + at].encode()
  }

fn Outbox.push(edit self, command: Command) {
  claim @history == old @history + [command] and @words.size == old @words.size + 1

  @words.push_back(command.encode())
  @history = proof_only(@history + [command])
}

pub type Ring {
  pub readonly slots: SlotCount,
  // The slots from head up to tail are the guard's.
  head: u32,
  tail: u32,
  outbox: Outbox = Outbox {},
  pub readonly markers: Completions,
  watchdog: Watchdog = :idle,
} where head < slots and tail < slots
  claim @markers.has_issued(marker_numbers(@outbox.history, :guard))
  claim every pub method { @extends(old self) }
  claim every pub method except [observe] {
    @markers.confirmed == old @markers.confirmed and @head == old @head
  }
  // Only `submit` writes commands, and no other call skips one.
  claim every pub method except [submit] {
    @written_count() == (old self).written_count() and @tail == old @tail
  }

// Every command that was ever pushed. The guard is given them in this order.
pub spec fn Ring.history(self) -> [Command] { @outbox.history }

pub spec fn Ring.numbers(self, unit: Unit) -> [u32] { marker_numbers(@history(), unit) }

// Whether the guard has been told to drop a revoked page.
pub spec fn Ring.has_sent(self, revocation: Revocation) -> Bool {
  revocation.is_sent_before(@history(), @history().size)
}

// Nothing that was pushed or confirmed is ever taken back.
pub spec fn Ring.extends(self, earlier: Ring) -> Bool {
  earlier.history().is_prefix_of(@history())
    and @markers.first == earlier.markers.first
    and @markers.issued >= earlier.markers.issued
    and @markers.confirmed >= earlier.markers.confirmed
}

// How many of the commands have been written to slots.
pub spec fn Ring.written_count(self) -> Int { @history().size - @outbox.words.size }

// The guard's ring has to be empty.
pub fn Ring.new(slots: SlotCount) -> Ring {
  claim result.history().is_empty() and result.slots == slots
  claim any Guard.head() returned slot { result.head == slot and result.tail == slot }
  claim any Guard.guard_completion() returned number { result.markers == Completions(number) }

  head = Guard.head()
  Ring { slots, head, tail: head, markers: Completions(Guard.guard_completion()) }
}

pub fn Ring.last_issued(self) -> Ticket { Ticket(@markers.issued) }

// The ticket that will stand for the commands that are pushed now.
pub fn Ring.next_ticket(self) -> Ticket { @last_issued() + 1 }

// The guard has carried out, or passed on to a device, every command before this ticket.
pub fn Ring.last_confirmed(self) -> Ticket { Ticket(@markers.confirmed) }

pub fn Ring.push(edit self, command: Command) {
  proved require command is not :mark_guard(_)
  claim @history() == (old self).history() + [command] and @markers == old @markers

  @outbox.push(command)
}

pub fn Ring.push_plan(edit self, cache: Cache, plan: Plan) {
  // All of the plan is sent, and nothing else.
  claim @history() == (old self).history() + plan.commands(cache) and @markers == old @markers
  claim every unit: Unit { @numbers(unit) == (old self).numbers(unit) }
  claim every page: Page {
    not plan.has(page)
      or any at in (old self).history().size..@history().size { drops(@history()[at], cache, page) }
  }

  match plan {
    :narrow(ranges) => for range in ranges { @push(:invalidate(cache, range)) }
    :total => @push(:flush(cache))
  }
}

// Follows the commands so far with a marker for the guard.
pub fn Ring.mark(edit self) -> Ticket {
  claim result == @last_issued() and result == (old self).next_ticket()
  claim @last_confirmed() == (old self).last_confirmed()
  claim @history() == (old self).history() + [Command.mark_guard(u32.wrap(@markers.issued))]
  claim every device: Device {
    @numbers(:device(device)) == (old self).numbers(:device(device))
  }

  @outbox.push(:mark_guard(@markers.issue()))
  @last_issued()
}

// Reads the guard's progress. Returns true once if the guard has work, and has made no progress for
// `timeout`.
pub fn Ring.observe(edit self, now: MonotonicTime, timeout: Duration) -> Bool {
  // Only the completion register confirms anything. The head and the time don't.
  claim @last_issued() == (old self).last_issued()
  claim @last_confirmed() == (old self).last_confirmed()
    or any Guard.guard_completion() returned number { Int(@last_confirmed()) % (1 << 32) == number }

  // A slot is only free again once the guard's head has passed it.
  claim @head == old @head or any Guard.head() returned slot { @head == slot }
  claim @distance(@head, @tail) <= (old self).distance(old @head, @tail)
  claim @history() == (old self).history()
  claim never uses Guard except [Guard.head, Guard.guard_completion]

  // A head that's outside the guard's slots would let us overwrite commands that it hasn't fetched.
  head = Guard.head()
  has_fetched = head < @slots and 0 < @distance(@head, head) <= @distance(@head, @tail)
  if has_fetched { @head = head }

  has_confirmed = @markers.observe(Guard.guard_completion()) > 0
  if has_fetched or has_confirmed { @watchdog = :idle }
  @markers.confirmed < @markers.issued and @watchdog.fires(now, timeout)
}

// Writes as many commands as fit, and then hands them over with one write to the tail.
pub fn Ring.submit(edit self) {
  spec first = (old self).written_count()
  spec room = old @slots - 1 - (old self).distance(old @head, old @tail)
  claim @markers == old @markers and @history() == (old self).history() and @head == old @head
  claim @written_count() == min(@history().size, first + room)

  // The history's next commands go in the next slots, each once. None is a slot of the guard's.
  claim Guard.write_slot.calls.size == @written_count() - first
  claim every at, call in Guard.write_slot.calls {
    call.args.word == @history()[first + at].encode()
      and call.args.slot == (old @tail + at) % @slots
  }

  // The tail moves past those slots, and only after they have all been written.
  claim @tail == (old @tail + @written_count() - first) % @slots
  claim @written_count() == first or Guard.write_tail(@tail) called
  claim before Guard.write_tail(slot) {
    slot == (old @tail + Guard.write_slot.calls.size) % old @slots
  }

  claim never uses Guard except [Guard.write_slot, Guard.write_tail]

  count = min(@outbox.words.size, @slots - 1 - @distance(@head, @tail))
  for done in 0..count {
    invariant @written_count() == first + done and Guard.write_slot.calls.size == done
    invariant @tail == (old @tail + done) % @slots
    invariant every at, call in Guard.write_slot.calls {
      call.args.word == @history()[first + at].encode()
        and call.args.slot == (old @tail + at) % @slots
    }

    word = @outbox.words.pop_front() else panic("count is at most the outbox's size")
    Guard.write_slot(@tail, word)
    @tail = if @tail == @slots - 1 { 0 } else { @tail + 1 }
  }

  if count > 0 { Guard.write_tail(@tail) }
}

// How many slots there are from one up to another, going around the ring.
fn Ring.distance(self, from: u32, to: u32) -> Int {
  claim if from < @slots and to < @slots { 0 <= result < @slots and (from + result) % @slots == to }

  if from <= to { to - from } else { @slots - from + to }
}
