// What a list of commands means to the hardware. The claims about the driver are in these terms,
// which follow guard.stet and use none of the driver's own bookkeeping.

import ../guard { Command, Device }

// The guard and each device have a completion register of their own.
pub type Unit = guard | device(Device)

// The numbers on a unit's markers, in order.
pub spec fn marker_numbers(commands: [Command], unit: Unit) -> [u32] {
  commands.flat_map(command => match command {
    :mark_guard(number) if unit == :guard => [number]
    :mark_device(device, number) if unit == :device(device) => [number]
    else => []
  })
}
