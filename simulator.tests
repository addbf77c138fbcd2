const page: Page = 5
const range = Range { first: 4, order: 1 }

// Device 0 has cached the page and is using it, and the page's entry has just been cleared.
fn unit_with_stale_page() -> Simulator {
  var unit = Simulator(Geometry { pages: 8, guests: 2, devices: 2, ring_slots: 16 })
  with Guard = edit unit {
    Guard.write_device(0, 1)
    Guard.write_page(page, Permission { guest: 1, access: :read_only })
  }

  expect unit.start_transfer(0, page, :read_only)
  with Guard = edit unit { Guard.write_page(page, none) }
  unit
}

fn Simulator.send(edit self, commands: [Command]) {
  start = @tail
  with Guard = edit self {
    for at, command in commands { Guard.write_slot(u32(start + at), command.encode()) }
    Guard.write_tail(u32(start + commands.size))
  }
}

test "a transfer needs the right guest, page and access" {
  var unit = unit_with_stale_page()
  with Guard = edit unit {
    Guard.write_page(6, Permission { guest: 0, access: :read_write })
  }

  expect not unit.start_transfer(0, page, :read_write)
  expect not unit.start_transfer(0, each(Page(4), 6, 99), :read_only)
  expect not unit.start_transfer(1, page, :read_only)
}

test "a permission lingers until both caches have dropped it" {
  var unit = unit_with_stale_page()
  unit.send([:invalidate(each(Cache.of_guard(1), :of_device(0)), range)])
  unit.settle()
  expect unit.is_reachable(page) and unit.start_transfer(0, page, :read_only)
}

test "a transfer outlasts an invalidation, but not a marker" {
  var unit = unit_with_stale_page()
  unit.send([:flush(:of_guard(1)), :invalidate(:of_device(0), range), :mark_device(0, 7)])
  while unit.step_guard() {}
  unit.step_device(0)
  expect unit.is_reachable(page) and not unit.start_transfer(0, page, :read_only)
  unit.step_device(0)
  expect not unit.is_reachable(page)
  with Guard = edit unit { expect Guard.device_completion(0) == 7 }
}

test "the guard's marker doesn't wait for a silent device" {
  var unit = unit_with_stale_page()
  unit.set_health(0, :silent)
  unit.send([:flush(:of_guard(1)), :flush(:of_device(0)), :mark_device(0, 7), :mark_guard(9)])
  unit.settle()
  expect unit.is_reachable(page)
  with Guard = edit unit {
    expect Guard.guard_completion() == 9 and Guard.device_completion(0) == 0
  }
}

test "a blocked device drains unless it's wedged" {
  var unit = unit_with_stale_page()
  health = each(Health.all)
  unit.set_health(0, health)
  with Guard = edit unit {
    Guard.write_device(0, none)
    expect not Guard.is_drained(0)
  }

  expect not unit.start_transfer(0, page, :read_only)
  unit.settle()
  with Guard = edit unit { expect Guard.is_drained(0) == (health != :wedged) }
}

test "the ring and each register start where they're told to" {
  geometry = Geometry { pages: 1, guests: 1, devices: 2, ring_slots: 4 }
  var unit = Simulator(geometry, first_completion: 5, device_completions: [6, 7], first_slot: 2)
  with Guard = edit unit {
    expect Guard.head() == 2 and Guard.guard_completion() == 5
    expect Guard.device_completion(0) == 6 and Guard.device_completion(1) == 7
  }

  expect not unit.step_guard()
  unit.send([:mark_guard(9)])
  unit.settle()
  with Guard = edit unit { expect Guard.head() == 3 and Guard.guard_completion() == 9 }
}
