// What a list of commands means to the hardware. The claims about the driver are in these terms,
// which follow guard.stet and use none of the driver's own bookkeeping.

import ../guard { Command, Device }

// The guard and each device have a completion register of their own.
pub type Unit = guard | device(Device)

// The numbers on a unit's markers, in order.
pub spec fn marker_numbers(commands: [Command], unit: Unit) -> [u32] {
  commands.flat_map(command => match command {
    :mark_guard(number) if unit == :guard => [number]
    :mark_device(device, number) if unit == :device(device) => [number]
    else => []
  })
}

// A place in the history, which is the number of commands before it.
pub spec data Position { at: Int } where at >= 0

// A unit carries out its commands in order. So once it has answered this many of its markers, it
// has carried out the command at `at` if one of those markers comes after that.
pub spec fn is_confirmed(commands: [Command], at: Int, unit: Unit, answered: Int) -> Bool {
  0 <= at < commands.size and marker_numbers(commands[..at], unit).size < answered
}
