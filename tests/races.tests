// Runs the driver against hardware that acts between any two of its accesses, with devices that
// keep trying to use every page. What's safe is judged by the simulator's caches and transfers, and
// not by anything that the driver keeps.

import random
import ../guard { Access, Device, Geometry, Guard, Guest, Page, Permission }
import ../revoke { Costs, Driver, Event, Options }
import ../simulator { Health, Simulator }

const page_count = 24
const guest_count = 2
const device_count = 4

type RestlessUnit { geometry: Geometry, unit: Simulator, rng: random.Rng }

fn RestlessUnit.stir(edit self) {
  for _ in 0..@rng.below(4) {
    device = Device(u16(@rng.below(device_count)))
    match @rng.below(3) {
      0 => @unit.step_guard()
      1 => @unit.step_device(device)
      else => for page in 0..page_count {
        if @rng.below(2) == 0 { _ = @unit.start_transfer(device, u32(page), :read_only) }
      }
    }
  }
}

RestlessUnit is Guard {
  fn write_page(edit self, page: Page, entry: Permission?) {
    @stir()
    with Guard = edit @unit { Guard.write_page(page, entry) }
    @stir()
  }

  fn write_device(edit self, device: Device, entry: Guest?) {
    @stir()
    with Guard = edit @unit { Guard.write_device(device, entry) }
    @stir()
  }

  fn write_slot(edit self, slot: u32, word: u64) {
    @stir()
    with Guard = edit @unit { Guard.write_slot(slot, word) }
  }

  fn write_tail(edit self, slot: u32) {
    with Guard = edit @unit { Guard.write_tail(slot) }
    @stir()
  }

  fn geometry(self) -> Geometry { @geometry }

  fn is_drained(edit self, device: Device) -> Bool {
    @stir()
    with Guard = edit @unit { Guard.is_drained(device) }
  }

  fn head(edit self) -> u32 {
    @stir()
    with Guard = edit @unit { Guard.head() }
  }

  fn guard_completion(edit self) -> u32 {
    @stir()
    with Guard = edit @unit { Guard.guard_completion() }
  }

  fn device_completion(edit self, device: Device) -> u32 {
    @stir()
    with Guard = edit @unit { Guard.device_completion(device) }
  }
}

// What the caller knows of a page and of a device, from its own calls and the driver's reports.
type Known = free | granted(Guest) | revoked(Guest)
type Status = vacant | joining(Guest) | active(Guest) | leaving(Guest)

fn Status.guest(self) -> Guest? {
  match self {
    :vacant => none
    :joining(guest) | :active(guest) | :leaving(guest) => guest
  }
}

type World {
  hardware: RestlessUnit,
  driver: Driver,
  max_backlog: Int,
  now: MonotonicTime,
  pages: List<Known>,
  // The access that each page was last granted with.
  accesses: List<Access> = List.filled(page_count, Access.read_only),
  // Every page that has been granted, in the order of their latest grants.
  grant_order: List<Page> = [],
  devices: List<Status> = List.filled(device_count, Status.vacant),
  shutting_down: Set<Guest> = Set(),
  released_count: Int = 0,
  shutdown_count: Int = 0,
  regrant_count: Int = 0,
  // The pages that were revoked since the last poll, and so can't have been sent.
  just_revoked: Set<Page> = Set(),
}

fn World.new(seed: Int) -> World {
  var rng = random.new(seed)
  geometry = Geometry {
    pages: page_count,
    guests: guest_count,
    devices: device_count,
    ring_slots: 2 + rng.below(20),
  }

  options = Options {
    batch_size: 1 + rng.below(8),
    max_delay: 10us * rng.below(4),
    max_backlog: 1 + rng.below(12),
    timeout: 10us * rng.below(30),
    costs: Costs { range: rng.below(4), bystander: rng.below(3), flush: rng.below(20) },
  }

  // The registers start apart, but near enough that one's number could pass for another's.
  var unit = Simulator(
    geometry,
    first_completion: u32.wrap(-rng.below(20)),
    device_completions: List.filled_by(device_count, _ => u32.wrap(-rng.below(20))),
    first_slot: u32(rng.below(geometry.ring_slots)),
  )

  driver = with Guard = edit unit { Driver(options) }
  World {
    hardware: RestlessUnit { geometry, unit, rng },
    driver,
    max_backlog: options.max_backlog,
    now: Clock.monotonic(),
    pages: List.filled(page_count, Known.free),
  }
}

fn World.below(edit self, limit: Int) -> Int { @hardware.rng.below(limit) }

fn World.take_random_step(edit self) {
  guest = Guest(u16(@below(guest_count)))
  device = Device(u16(@below(device_count)))
  page = u32(@below(page_count))
  match @below(100) {
    0..=19 => @grant(guest, page, Access.all[@below(2)])
    20..=49 => @revoke(guest, page)
    50..=54 => @attach(guest, device)
    55 => @detach(device)
    56..=58 => @hardware.unit.set_health(device, :working)
    59 => @hardware.unit.set_health(device, Health.all[@below(3)])
    60..=62 => @hardware.unit.is_stalled = @below(5) == 0
    63..=84 => {
      for _ in 0..3 { @hardware.stir() }
      @probe(device, page, Access.all[@below(2)])
    }
    else => @poll()
  }
}

// A device can use what its guest has been granted. Beyond that, it may only go on using what its
// guest is losing.
fn World.probe(edit self, device: Device, page: Page, access: Access) {
  is_allowed = @hardware.unit.start_transfer(device, page, access)
  if @devices[Int(device)] is :active(guest)
      and (access == :read_only or @accesses[page] == :read_write) {
    if @pages[page] != :revoked(guest) { expect is_allowed == (@pages[page] == :granted(guest)) }
  } else {
    expect not is_allowed
  }
}

fn World.grant(edit self, guest: Guest, page: Page, access: Access) {
  with Guard = edit @hardware {
    if @shutting_down.has(guest) {
      expect @driver.grant(guest, page, access) fails :guest_shutting_down(_)
    } else if @pages[page] == :free {
      @driver.grant(guest, page, access)
      @pages[page] = :granted(guest)
      @accesses[page] = access
      @grant_order.retain(other => other != page)
      @grant_order.push(page)
    } else {
      expect @driver.grant(guest, page, access) fails :page_in_use(_)
    }
  }
}

fn World.backlog(self, guest: Guest) -> Int { @pages.count(known => known == :revoked(guest)) }

fn World.owned(self, guest: Guest) -> Int {
  @backlog(guest) + @pages.count(known => known == :granted(guest))
}

fn World.has_nothing(self, guest: Guest) -> Bool {
  @owned(guest) == 0 and not @devices.any(status => status.guest() == guest)
}

fn World.check_counts(self, guest: Guest) {
  expect @driver.backlog(guest) == @backlog(guest) and @driver.owned(guest) == @owned(guest)
}

fn World.revoke(edit self, guest: Guest, page: Page) {
  @check_counts(guest)
  with Guard = edit @hardware {
    if @shutting_down.has(guest) {
      expect @driver.revoke(guest, page) fails :guest_shutting_down(_)
    } else if @pages[page] != :granted(guest) {
      expect @driver.revoke(guest, page) fails :page_not_granted(_)
    } else if @driver.backlog(guest) == @max_backlog {
      expect @driver.revoke(guest, page) fails :backlog_full(_)
    } else {
      @driver.revoke(guest, page)
      @pages[page] = :revoked(guest)
      @just_revoked.add(page)
    }
  }
}

fn World.regrant(edit self, guest: Guest, page: Page) {
  with Guard = edit @hardware {
    if @shutting_down.has(guest) {
      expect @driver.regrant(guest, page) fails :guest_shutting_down(_)
    } else if @pages[page] != :revoked(guest) {
      expect @driver.regrant(guest, page) fails :page_not_revoked(_)
    } else {
      @driver.regrant(guest, page) catch :too_late(_) {
        expect not @just_revoked.has(page)
        return
      }

      @pages[page] = :granted(guest)
      @regrant_count += 1
    }
  }

  @check_counts(guest)
}

fn World.attach(edit self, guest: Guest, device: Device) {
  if @shutting_down.has(guest) {
    expect @driver.attach(guest, device) fails :guest_shutting_down(_)
  } else if @devices[Int(device)] != :vacant {
    expect @driver.attach(guest, device) fails :device_in_use(_)
  } else {
    @driver.attach(guest, device)
    @devices[Int(device)] = :joining(guest)
  }
}

fn World.detach(edit self, device: Device) {
  with Guard = edit @hardware {
    if @devices[Int(device)].guest() is some(guest) {
      @driver.detach(device)
      @devices[Int(device)] = :leaving(guest)
    } else {
      expect @driver.detach(device) fails :device_not_attached(_)
    }
  }
}

fn World.shut_down(edit self, guest: Guest) {
  with Guard = edit @hardware { @driver.shut_down(guest) }
  _ = @shutting_down.add(guest)
  for edit status in @devices {
    if status.guest() == guest { status = :leaving(guest) }
  }

  @check_counts(guest)
}

fn World.poll(edit self) {
  @now += 10us
  @just_revoked.clear()
  report = with Guard = edit @hardware { @driver.poll(@now) }
  for batch in report.reusable {
    expect not batch.pages.is_empty() and batch.pages.is_sorted()
    for page in batch.pages {
      expect @pages[page] == :revoked(batch.guest)
      @pages[page] = :free
      @released_count += 1
    }
  }

  for event in report.events { @note(event) }
  for guest in @shutting_down.keys() {
    expect not @has_nothing(guest) and not @driver.is_idle()
    for page in reverse @grant_order {
      if @pages[page] == :granted(guest) and @backlog(guest) < @max_backlog {
        @pages[page] = :revoked(guest)
      }
    }

    @check_counts(guest)
  }

  // This covers the pages from earlier reports too, which mustn't become reachable again.
  for page, known in @pages {
    if known == :free { expect not @hardware.unit.is_reachable(u32(page)) }
  }
}

// A device's events have to come in an order that makes sense.
fn World.note(edit self, event: Event) {
  match event {
    :attached(device) => {
      :joining(guest) = @devices[Int(device)] else panic("a device was attached unasked")
      @devices[Int(device)] = :active(guest)
    }
    :timed_out(device) => {
      :joining(guest) | :active(guest) =
        @devices[Int(device)] else panic("a device timed out that had nothing to answer")

      @devices[Int(device)] = :leaving(guest)
    }
    :stuck(device) => expect @devices[Int(device)] is :leaving(_)
    :detached(device) => {
      expect @devices[Int(device)] is :leaving(_)
      with Guard = edit @hardware.unit { expect Guard.is_drained(device) }
      @devices[Int(device)] = :vacant
    }
    :guard_stalled => {}
    :shut_down(guest) => {
      expect @shutting_down.has(guest) and @has_nothing(guest)
      _ = @shutting_down.swap_remove(guest)
      @shutdown_count += 1
    }
  }
}

// Once the guard runs and no device is wedged, every page has to come back and every shutdown has
// to end, even if some devices never answer again.
fn World.finish(edit self) {
  @hardware.unit.is_stalled = false
  for index in 0..device_count {
    @hardware.unit.set_health(Device(u16(index)), if @below(2) == 0 { :working } else { :silent })
  }

  for _ in 0..1000 {
    if @driver.is_idle() { break }
    @hardware.unit.settle()
    @poll()
  }

  expect @driver.is_idle() and not @pages.any(known => known is :revoked(_))
  expect @devices.all(status => status is :vacant | :active(_)) and @shutting_down.is_empty()
}

// The calls that a run makes besides those of `take_random_step`.
type ExtraCalls = no_others | shutdowns | regrants_and_shutdowns

fn World.make_extra_calls(edit self, calls: ExtraCalls) {
  match calls {
    :no_others => {}
    :shutdowns => if @below(100) == 0 { @shut_down(Guest(u16(@below(guest_count)))) }
    :regrants_and_shutdowns => {
      guest = Guest(u16(@below(guest_count)))
      @regrant(guest, u32(@below(page_count)))
      if @below(300) == 0 { @shut_down(guest) }
    }
  }
}

// Returns the world as the run left it, so that a test can check that enough happened.
fn run(seed: Int, steps: Int, extra_calls: ExtraCalls) -> World {
  var world = World(seed)
  for _ in 0..steps {
    world.take_random_step()
    world.make_extra_calls(extra_calls)
  }

  world.finish()
  world
}

test "no page is reusable while it's reachable, and each comes back once" (seed: Int) {
  _ = run(seed, 1000, :no_others)
}

test "long runs are safe too, and release plenty of pages" {
  set_time_limit(120s)
  expect run(each(0..20), 10_000, :no_others).released_count >= 20
}

test "a shutdown takes back all that a guest has, and the next guest gets none of it" (seed: Int) {
  _ = run(seed, 1000, :shutdowns)
}

test "a guest's number can be shut down and used again many times" {
  set_time_limit(120s)
  expect run(each(0..10), 10_000, :shutdowns).shutdown_count >= 10
}

test "a regranted page has its old access, and is safe to reuse when it's reported" (seed: Int) {
  _ = run(seed, 1000, :regrants_and_shutdowns)
}

test "long runs regrant plenty of pages" {
  set_time_limit(120s)
  expect run(each(0..10), 10_000, :regrants_and_shutdowns).regrant_count >= 20
}
