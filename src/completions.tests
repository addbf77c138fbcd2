test "markers are confirmed across the wrap" {
  var completions = Completions.new(0xffff_fffe)
  expect completions.issue() == 0xffff_ffff
  expect completions.issue() == 0
  expect completions.issue() == 1

  // The register's old value is larger than all three numbers but one, and confirms none of them.
  expect completions.observe(0xffff_fffe) == 0
  expect completions.observe(0) == 2
  expect completions.observe(1) == 1
  expect completions.confirmed == completions.issued
}

test "a number that was never sent, or was already seen, confirms nothing" {
  var completions = Completions.new(0xffff_ffff)
  for _ in 0..3 { _ = completions.issue() }
  expect completions.observe(1) == 2
  expect completions.observe(each(u32(3), 0x8000_0001, 0xffff_ffff, 0, 1)) == 0
  expect completions.observe(2) == 1
}
