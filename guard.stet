// The guard unit as a driver sees it: two tables, a command ring and some registers.
//
// The page table says which guest each page belongs to, and the device table says which guest each
// device works for. The guard caches permissions from the page table, and each device caches
// permissions from the guard. Editing the table changes neither cache. Refusals are never cached.

pub module

must not panic

// A page's number in the host's memory.
pub type Page = u32

pub type Guest = distinct u16
pub type Device = distinct u16
pub type Access = read_only | read_write
pub data Permission { guest: Guest, access: Access }

// The limits on pages, guests and devices are the widths of a command's fields.
pub type PageCount = Int where 1 <= it <= 1 << 32
pub type IdCount = Int where 1 <= it <= 1 << 16

// One slot always stays empty, so that a full ring doesn't look like an empty one.
pub type SlotCount = Int where 2 <= it <= 1 << 32

pub data Geometry { pages: PageCount, guests: IdCount, devices: IdCount, ring_slots: SlotCount }

pub type Order = Int where 0 <= it <= 32

// The 2^order pages that start at `first`, which is a multiple of their number.
pub data Range { first: Page, order: Order } where u64(first) >> order << order == first

// The range of the given order that has the page in it.
pub fn Range.around(page: Page, order: Order) -> Range {
  claim result.order == order and result.has(page)

  Range { first: u32(u64(page) >> order << order), order }
}

pub fn Range.page_count(self) -> Int { 1 << @order }

pub fn Range.has(self, page: Page) -> Bool {
  claim result == (u64(page) >> @order == u64(@first) >> @order)

  @first <= page < @first + @page_count()
}

pub type Cache = of_guard(Guest) | of_device(Device)

// The guard carries out commands in order. It passes a device's commands on without waiting for
// them, even if the device is blocked, and the device carries them out in order too.
pub type Command =
  | invalidate(Cache, Range)
  | flush(Cache)
  // Sets the guard's completion register. By then the earlier commands have been carried out or
  // passed on.
  | mark_guard(u32)
  // Sets a device's completion register, once the transfers that it has started have ended.
  | mark_device(Device, u32)

// A command's bits, from the top: 8 of opcode, 8 of order, 16 of guest or device, and 32 of page or
// completion number.
fn pack(opcode: u8, order: Order, id: u16, value: u32) -> u64 {
  claim result >> 56 == opcode and u8.wrap(result >> 48) == order by bits
  claim u16.wrap(result >> 32) == id and u32.wrap(result) == value by bits

  u64(opcode) << 56 | u64(order) << 48 | u64(id) << 32 | u64(value)
}

pub fn Command.encode(self) -> u64 {
  match self {
    :invalidate(:of_guard(guest), range) => pack(1, range.order, u16(guest), range.first)
    :invalidate(:of_device(device), range) => pack(2, range.order, u16(device), range.first)
    :flush(:of_guard(guest)) => pack(3, 0, u16(guest), 0)
    :flush(:of_device(device)) => pack(4, 0, u16(device), 0)
    :mark_guard(number) => pack(5, 0, 0, number)
    :mark_device(device, number) => pack(6, 0, u16(device), number)
  }
}

// Returns none for an unknown opcode, a range that isn't aligned or a stray bit in an unused field.
pub fn Command.decode(word: u64) -> Command? {
  order = try Order.of(Int(u8.wrap(word >> 48)))
  id = u16.wrap(word >> 32)
  value = u32.wrap(word)
  command: Command = match word >> 56 {
    1 => :invalidate(:of_guard(Guest(id)), Range.around(value, order))
    2 => :invalidate(:of_device(Device(id)), Range.around(value, order))
    3 => :flush(:of_guard(Guest(id)))
    4 => :flush(:of_device(Device(id)))
    5 => :mark_guard(value)
    6 => :mark_device(Device(id), value)
    else => return none
  }

  if command.encode() == word { command } else { none }
}

pub proof fn commands_read_back(command: Command) {
  claim Command.decode(command.encode()) == command
}

// Each write has reached the unit by the time that its call returns. Reading a status isn't
// `readonly`, so that a simulated unit can move on between two reads, as a real one would.
pub port Guard {
  geometry() readonly -> Geometry

  write_page(page: Page, entry: Permission?)

  // An entry of none blocks the device: it can start no transfer, whatever it has cached.
  write_device(device: Device, entry: Guest?)

  // Whether the device is blocked, and all the transfers that it started have ended.
  is_drained(device: Device) -> Bool

  write_slot(slot: u32, word: u64)

  // Hands the guard the slots before this one.
  write_tail(slot: u32)

  // The next slot that the guard will fetch. It may not have carried out what it has fetched.
  head() -> u32

  guard_completion() -> u32
  device_completion(device: Device) -> u32
}
