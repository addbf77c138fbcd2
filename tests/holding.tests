// Checks each poll's lists against a slow model of what holds a page, and of when a batch is full.
// The model knows only the caller's calls, the events, the commands in the ring and the registers.

import random
import ../guard { Command, Device, Geometry, Guard, Guest, Page }
import ../revoke { Driver, Event, Options, Reusable }
import ../simulator { Simulator }

const page_count = 32
const guest_count = 2
const device_count = 6
const longer_than_any_test = 1h

// The ring never fills, so a batch's commands are written by the poll that sends it.
const geometry = Geometry {
  pages: page_count,
  guests: guest_count,
  devices: device_count,
  ring_slots: 1024,
}

type Known = free | granted(Guest) | unsent(Guest) | sent
type Status = vacant | attached(Guest) | leaving(Guest)

// The registers start at 0 and don't wrap here, so markers are compared as plain numbers.
type SentBatch {
  guest: Guest,
  pages: List<Page>,
  guard_marker: u32? = none,
  // The devices that it waits for, each with its marker if it was sent one.
  waits: Map<Device, u32?>,
}

fn SentBatch.is_confirmed(self) -> Bool {
  @guard_marker is some(number) and number <= Guard.guard_completion()
}

type Model {
  pages: List<Known> = List.filled(page_count, Known.free),
  // For each page, the devices that have been blocked since before its present grant.
  missed_by: List<Set<Device>> = List.filled(page_count, Set<Device>()),
  devices: List<Status> = List.filled(device_count, Status.vacant),
  batches: List<SentBatch> = [],
  shutting_down: Set<Guest> = Set(),
}

fn all_guests() -> List<Guest> { List.filled_by(guest_count, index => Guest(u16(index))) }

fn all_devices() -> List<Device> { List.filled_by(device_count, index => Device(u16(index))) }

fn all_pages() -> List<Page> { List.filled_by(page_count, index => u32(index)) }

fn Model.grant(edit self, guest: Guest, page: Page) {
  @pages[page] = :granted(guest)
  @missed_by[page] = Set.of(all_devices().filter(device => @devices[Int(device)] is :leaving(_)))
}

fn Model.sender(self, page: Page) -> Guest {
  @batches.first_where(batch => batch.pages.has(page))?.guest else panic("the page was sent")
}

fn Model.block(edit self, device: Device) {
  if @devices[Int(device)] is :attached(guest) { @devices[Int(device)] = :leaving(guest) }
}

// An answer counts from the moment that the device gives it, unless the device has been blocked.
fn Model.read_answers(edit self) {
  for edit batch in @batches {
    batch.waits.retain((device, marker) => {
      not (@devices[Int(device)] is :attached(_)
        and marker is some(number)
        and number <= Guard.device_completion(device))
    })
  }
}

fn Model.note_event(edit self, event: Event) {
  match event {
    :timed_out(device) => @block(device)
    :detached(device) => {
      @devices[Int(device)] = :vacant
      for edit batch in @batches { _ = batch.waits.swap_remove(device) }
      for edit devices in @missed_by { _ = devices.swap_remove(device) }
    }
    :shut_down(guest) => _ = @shutting_down.swap_remove(guest)
    :attached(_) | :stuck(_) | :guard_stalled => {}
  }
}

// Frees every page that nothing holds.
fn Model.release(edit self) -> List<Reusable> {
  var lists = List<Reusable>()
  for edit batch in @batches {
    if not batch.is_confirmed() { continue }
    pages = batch.pages.filter(page => @missed_by[page].has_all(Set.of(batch.waits.keys())))
    for page in pages { @pages[page] = :free }
    batch.pages.retain(page => not pages.has(page))
    if not pages.is_empty() { lists.push(Reusable { guest: batch.guest, pages }) }
  }

  @batches.retain(batch => not batch.pages.is_empty())
  lists
}

// The backlog never fills in a test with shutdowns, so a poll revokes all of such a guest's pages.
fn Model.revoke_for_shutdowns(edit self) {
  for edit known in @pages {
    if known is :granted(guest) and @shutting_down.has(guest) { known = :unsent(guest) }
  }
}

fn Model.unsent_count(self, guest: Guest) -> Int { @pages.count(known => known == :unsent(guest)) }

fn Model.backlog(self, guest: Guest) -> Int {
  @unsent_count(guest)
    + @batches.sum(batch => if batch.guest == guest { batch.pages.size } else { 0 })
}

fn Model.is_held(self, batch: SentBatch) -> Bool {
  batch.is_confirmed() and batch.waits.all((device, _) => @devices[Int(device)] is :leaving(_))
}

// Whether the guest has to be sent a batch now, however short a time its pages have waited.
fn Model.is_due(self, guest: Guest, options: Options) -> Bool {
  unsent = @unsent_count(guest)
  if unsent == 0 { return false }
  sent = @batches.filter(batch => batch.guest == guest)
  held = sent.filter(batch => @is_held(batch)).sum(batch => batch.pages.size)
  sent.all(batch => batch.is_confirmed())
    and (@shutting_down.has(guest)
      or unsent >= options.batch_size
      or unsent >= options.max_backlog - held)
}

// A batch runs from its first command for the guard's cache to the guard's next marker.
fn Model.note_command(edit self, command: Command) {
  if edit @batches.last() is some(batch) and batch.guard_marker is none {
    if command is :mark_device(device, number) { batch.waits[device] = some(number) }
    if command is :mark_guard(number) { batch.guard_marker = number }
  } else if command is :invalidate(:of_guard(guest), _) | :flush(:of_guard(guest)) {
    pages = all_pages().filter(page => @pages[page] == :unsent(guest))
    for page in pages { @pages[page] = :sent }
    var waits = Map<Device, u32?>()
    for device in all_devices() {
      if @devices[Int(device)] is :attached(owner) | :leaving(owner) and owner == guest {
        waits.put(device, none)
      }
    }

    @batches.push(SentBatch { guest, pages, waits })
  }
}

type World {
  unit: Simulator,
  driver: Driver,
  options: Options,
  rng: random.Rng,
  now: MonotonicTime,
  model: Model = Model {},
  commands_read: Int = 0,
}

// Most of the work is guest 0's, so that it often has several devices stuck at once.
fn World.take_random_step(edit self) {
  guest = Guest(if @rng.below(6) == 0 { 1 } else { 0 })
  device = Device(u16(@rng.below(device_count)))
  page = u32(@rng.below(page_count))
  match @rng.below(100) {
    0..=24 => if @model.pages[page] == :free and not @model.shutting_down.has(guest) {
      with Guard = edit @unit { @driver.grant(guest, page, :read_write) }
      @model.grant(guest, page)
    }
    25..=49 => if @model.pages[page] is :granted(owner)
        and not @model.shutting_down.has(owner)
        and @model.backlog(owner) < @options.max_backlog {
      with Guard = edit @unit { @driver.revoke(owner, page) }
      @model.pages[page] = :unsent(owner)
    }
    50..=59 => if @model.devices[Int(device)] == :vacant and not @model.shutting_down.has(guest) {
      @unit.set_health(device, :working)
      @driver.attach(guest, device)
      @model.devices[Int(device)] = :attached(guest)
    }
    60..=62 => {
      for each_page in all_pages() { _ = @unit.start_transfer(device, each_page, :read_write) }
      @unit.set_health(device, if @rng.below(4) == 0 { :silent } else { :wedged })
      if @rng.below(2) == 0 { @detach(device) }
    }
    63 => @detach(device)
    64..=65 => @unit.set_health(device, :working)
    66..=69 => @unit.step_guard()
    70..=73 => {
      @unit.step_device(device)
      with Guard = edit @unit { @model.read_answers() }
    }
    74..=84 => {
      @unit.settle()
      with Guard = edit @unit { @model.read_answers() }
    }
    else => @poll()
  }
}

fn World.detach(edit self, device: Device) {
  if @model.devices[Int(device)] == :vacant { return }
  with Guard = edit @unit { @driver.detach(device) }
  @model.block(device)
}

// The page still waits for every device that could have used it since its grant.
fn World.regrant(edit self, page: Page) {
  guest = match @model.pages[page] {
    :unsent(owner) => owner
    :sent => @model.sender(page)
    :free | :granted(_) => return
  }

  if @model.shutting_down.has(guest) { return }
  with Guard = edit @unit {
    if @model.pages[page] == :sent {
      expect @driver.regrant(guest, page) fails :too_late(_)
    } else {
      @driver.regrant(guest, page)
      @model.pages[page] = :granted(guest)
    }
  }
}

fn World.shut_down(edit self, guest: Guest) {
  with Guard = edit @unit { @driver.shut_down(guest) }
  _ = @model.shutting_down.add(guest)
  for device in all_devices() {
    if @model.devices[Int(device)] == :attached(guest) { @model.block(device) }
  }
}

fn World.poll(edit self) {
  @now += 10us
  report = with Guard = edit @unit { @driver.poll(@now) }
  for event in report.events { @model.note_event(event) }

  // The sort is stable, so this keeps the order of each guest's lists.
  expected = with Guard = edit @unit { @model.release() }
  expect report.reusable.sorted_by(list => Int(list.guest))
    == expected.sorted_by(list => Int(list.guest))
  for list in report.reusable { expect not list.pages.any(page => @unit.is_reachable(page)) }

  @model.revoke_for_shutdowns()
  due = with Guard = edit @unit { all_guests().filter(guest => @model.is_due(guest, @options)) }
  batches_before = @model.batches.size
  calls = Guard.write_slot.calls
  for call in calls[@commands_read..] {
    @model.note_command(Command.decode(call.args.word) else panic("the driver wrote no command"))
  }

  @commands_read = calls.size
  for guest in due { expect not @model.pages.has(:unsent(guest)) }
  if @options.max_delay == longer_than_any_test {
    expect @model.batches.size == batches_before + due.size
  }
}

fn World.new(seed: Int) -> World {
  var rng = random.new(seed)
  options = Options {
    batch_size: 1 + rng.below(8),
    max_delay: 10us * rng.below(6),
    timeout: 10us * rng.below(20),
  }

  World.with_options(options, rng)
}

fn World.with_options(options: Options, take rng: random.Rng) -> World {
  var unit = Simulator(geometry)
  driver = with Guard = edit unit { Driver(options) }
  World { unit, driver, options, rng, now: Clock.monotonic() }
}

test "a page comes back at the first poll at which nothing holds it" (seed: Int) {
  var world = World(seed)
  for _ in 0..2000 { world.take_random_step() }
}

test "so does a shutdown's page, whose batch waits only for the guard" (seed: Int) {
  var world = World(seed)
  for _ in 0..2000 {
    world.take_random_step()
    if world.rng.below(150) == 0 { world.shut_down(Guest(u16(world.rng.below(guest_count)))) }
  }
}

test "so does a page that was regranted, which is too late just when it has been sent" (seed: Int) {
  var world = World(seed)
  for _ in 0..1000 {
    world.take_random_step()
    world.regrant(u32(world.rng.below(page_count)))
    if world.rng.below(500) == 0 { world.shut_down(Guest(u16(world.rng.below(guest_count)))) }
  }
}

test "before max_delay, a batch is sent just when it's full" (seed: Int) {
  var rng = random.new(seed)
  options = Options {
    batch_size: 1 + rng.below(8),
    max_delay: longer_than_any_test,
    max_backlog: 1 + rng.below(12),
    timeout: 10us * rng.below(20),
  }

  var world = World.with_options(options, rng)
  for _ in 0..1000 { world.take_random_step() }
}
