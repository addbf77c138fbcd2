// A guard unit and its devices, simulated. Nothing happens until the caller steps it, so a test can
// choose any timing. The caches never evict anything, which is the worst case for a driver.
//
// It panics if a driver breaks one of the unit's rules.

pub module

import ./guard { Access, Cache, Command, Device, Geometry, Guard, Guest, Page, Permission, Range }

// How many commands the guard can have fetched and not yet carried out.
const fetch_depth = 4

// A device that isn't working ignores commands, and goes on using what it has cached. A silent
// one's transfers still end, and a wedged one's don't.
pub type Health = working | silent | wedged

type Permissions = Map<Page, Access>

type DeviceModel {
  guest: Guest? = none,
  health: Health = :working,
  cache: Permissions = Map(),
  inbox: Deque<Command> = Deque(),
  transfers: List<Page> = [],
  completion: u32,
}

pub type Simulator {
  geometry: Geometry,
  page_table: List<Permission?>,
  // The guard's cache, with a part for each guest.
  caches: List<Permissions>,
  devices: List<DeviceModel>,
  ring: List<u64>,
  head: Size,
  tail: Size,
  fetched: Deque<Command> = Deque(),
  completion: u32,
  // A stalled guard neither fetches commands nor carries them out. It still checks transfers.
  pub is_stalled: Bool = false,
  pub readonly commands_run: Int = 0,
}

// Makes a unit as it is at power-on, with no page granted and every device blocked. To try a
// wraparound early, start the completion registers just below 2^32. The devices' registers start at
// the same number as the guard's, unless `device_completions` has one for each device.
pub fn Simulator.new(
  geometry: Geometry,
  first_completion: u32 = 0,
  device_completions: [u32] = [],
  first_slot: u32 = 0,
) -> Simulator {
  require device_completions.is_empty() or device_completions.size == geometry.devices
  require first_slot < geometry.ring_slots

  Simulator {
    geometry,
    page_table: List<Permission?>.filled(geometry.pages, none),
    caches: List.filled(geometry.guests, Permissions()),
    devices: List.filled_by(geometry.devices, index => {
      DeviceModel { completion: device_completions.get(index) else first_completion }
    }),
    ring: List.filled(geometry.ring_slots, u64(0)),
    head: first_slot,
    tail: first_slot,
    completion: first_completion,
  }
}

pub fn Simulator.set_health(edit self, device: Device, health: Health) {
  @devices[Int(device)].health = health
}

// Has a device try to use a page, and returns whether the guard allowed it. The transfer goes on
// until the device's next step.
pub fn Simulator.start_transfer(edit self, device: Device, page: Page, access: Access) -> Bool {
  edit model = @devices[Int(device)]
  guest = model.guest else return false
  if not model.cache.has(page) {
    edit cache = @caches[Int(guest)]
    if not cache.has(page) {
      some(some(entry)) = @page_table.get(page) else return false
      if entry.guest != guest { return false }
      cache[page] = entry.access
    }

    model.cache[page] = cache[page]
  }

  if access == :read_write and model.cache[page] == :read_only { return false }
  model.transfers.push(page)
  true
}

// Whether a transfer is using the page, or anything in the unit would let one start. A page that's
// reachable isn't safe to reuse.
pub fn Simulator.is_reachable(self, page: Page) -> Bool {
  @page_table[page] is not none or @caches.any(cache => cache.has(page)) or @devices.any(model => {
    model.transfers.has(page) or (model.guest is not none and model.cache.has(page))
  })
}

// Lets the guard and then each device do all that they can.
pub fn Simulator.settle(edit self) {
  while @step_guard() {}
  for index in 0..@devices.size {
    while @step_device(Device(u16(index))) {}
  }
}

// Fetches some commands and carries out one. Returns false if it could do nothing.
pub fn Simulator.step_guard(edit self) -> ignorable Bool {
  if @is_stalled { return false }
  while @head != @tail and @fetched.size < fetch_depth {
    @fetched.push_back(Command.decode(@ring[@head]) else panic("a slot holds no command"))
    @ring[@head] = 0
    @head = (@head + 1) % @ring.size
  }

  command = @fetched.pop_front() else return false
  match command {
    :invalidate(:of_guard(guest), range) => forget(edit @caches[Int(guest)], range)
    :flush(:of_guard(guest)) => @caches[Int(guest)].clear()
    :mark_guard(number) => @completion = number
    :invalidate(:of_device(device), _) | :flush(:of_device(device)) | :mark_device(device, _) => {
      @devices[Int(device)].inbox.push_back(command)
    }
  }

  @commands_run += 1
  true
}

// Has a device carry out one command, or else end its transfers. Those go on past an invalidation,
// and only a marker waits for them. Returns false if it could do nothing.
pub fn Simulator.step_device(edit self, device: Device) -> ignorable Bool {
  edit model = @devices[Int(device)]
  if model.health == :working and model.inbox.pop_front() is some(command) {
    match command {
      :invalidate(_, range) => forget(edit model.cache, range)
      :flush(_) => model.cache.clear()
      :mark_device(_, number) => {
        model.transfers.clear()
        model.completion = number
      }
      :mark_guard(_) => panic("the guard doesn't pass on its own markers")
    }

    return true
  }

  if model.health == :wedged or model.transfers.is_empty() { return false }
  model.transfers.clear()
  true
}

fn forget(edit cache: Permissions, range: Range) {
  if range.page_count() > cache.size {
    cache.retain((page, _) => not range.has(page))
  } else {
    for offset in 0..range.page_count() { _ = cache.swap_remove(u32(range.first + offset)) }
  }
}

pub Simulator is Guard {
  fn geometry(self) -> Geometry { @geometry }

  fn write_page(edit self, page: Page, entry: Permission?) { @page_table[page] = entry }

  fn write_device(edit self, device: Device, entry: Guest?) {
    edit model = @devices[Int(device)]
    if entry is not none and not (model.cache.is_empty() and model.transfers.is_empty()) {
      panic("a device was given to a guest while it still had old permissions")
    }

    model.guest = entry
  }

  fn is_drained(self, device: Device) -> Bool {
    model = @devices[Int(device)]
    model.guest is none and model.transfers.is_empty()
  }

  fn write_slot(edit self, slot: u32, word: u64) {
    if @ring[slot] != 0 { panic("a command was overwritten before it was fetched") }
    @ring[slot] = word
  }

  fn write_tail(edit self, slot: u32) {
    if slot >= @ring.size { panic("the tail is outside the ring") }
    @tail = slot
  }

  fn head(self) -> u32 { u32(@head) }
  fn guard_completion(self) -> u32 { @completion }
  fn device_completion(self, device: Device) -> u32 { @devices[Int(device)].completion }
}
