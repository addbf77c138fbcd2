// More commands and more answers never undo what's been shown of a revocation.

part of history

pub proof fn stays_sent(
  revocation: Revocation,
  earlier: [Command],
  earlier_end: Int,
  commands: [Command],
  end: Int,
) {
  about revocation.is_sent_before(earlier, earlier_end), revocation.is_sent_before(commands, end)

  require revocation.is_sent_before(earlier, earlier_end)
  require earlier.is_prefix_of(commands), min(earlier_end, earlier.size) <= end

  claim revocation.is_sent_before(commands, end)
}

pub proof fn stays_done_by_guard(
  revocation: Revocation,
  earlier: [Command],
  earlier_answered: Int,
  commands: [Command],
  answered: Int,
) {
  about revocation.is_done_by_guard(earlier, earlier_answered),
    revocation.is_done_by_guard(commands, answered)

  require revocation.is_done_by_guard(earlier, earlier_answered)
  require earlier.is_prefix_of(commands), earlier_answered <= answered

  claim revocation.is_done_by_guard(commands, answered)
}

pub proof fn stays_done_by_device(
  revocation: Revocation,
  device: Device,
  earlier: [Command],
  earlier_answered: Int,
  commands: [Command],
  answered: Int,
) {
  about revocation.is_done_by(device, earlier, earlier_answered),
    revocation.is_done_by(device, commands, answered)

  require revocation.is_done_by(device, earlier, earlier_answered)
  require earlier.is_prefix_of(commands), earlier_answered <= answered

  claim revocation.is_done_by(device, commands, answered)
}

// The guard's next marker confirms whatever has been sent to it.
pub proof fn next_marker_confirms(revocation: Revocation, commands: [Command]) {
  require revocation.is_sent_before(commands, commands.size)
  claim revocation.is_done_by_guard(commands, marker_numbers(commands, :guard).size + 1)
}

pub proof fn next_device_marker_confirms(
  revocation: Revocation,
  device: Device,
  earlier: [Command],
  commands: [Command],
) {
  require revocation.is_sent_before(earlier, earlier.size), earlier.is_prefix_of(commands)
  require any at in earlier.size..commands.size {
    drops(commands[at], :of_device(device), revocation.page)
  }

  claim revocation.is_done_by(device, commands, marker_numbers(commands, :device(device)).size + 1)
}
