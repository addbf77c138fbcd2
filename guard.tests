test "a command's fields are where the format puts them" {
  range = Range { first: 0xabcd_ef00, order: 8 }
  expect Command.invalidate(:of_guard(7), range).encode() == 0x0108_0007_abcd_ef00
  expect Command.invalidate(:of_device(0xffff), range).encode() == 0x0208_ffff_abcd_ef00
  expect Command.flush(:of_guard(7)).encode() == 0x0300_0007_0000_0000
  expect Command.flush(:of_device(9)).encode() == 0x0400_0009_0000_0000
  expect Command.mark_guard(0xffff_ffff).encode() == 0x0500_0000_ffff_ffff
  expect Command.mark_device(9, 1).encode() == 0x0600_0009_0000_0001
}

test "a word that isn't a command is refused" {
  expect Command.decode(0) is none                      // An empty slot.
  expect Command.decode(0x0700_0000_0000_0000) is none  // An unknown opcode.
  expect Command.decode(0x0103_0000_0000_0004) is none  // Eight pages from page 4.
  expect Command.decode(0x0121_0000_0000_0000) is none  // 2^33 pages.
  expect Command.decode(0x0300_0000_0000_0001) is none  // A flush that names a page.
}

test "a range has its own pages and no others" {
  range = Range.around(13, 2)
  expect range == Range { first: 12, order: 2 }
  expect not range.has(11) and range.has(12) and range.has(15) and not range.has(16)
}

test "the largest range has every page" (page: Page) {
  expect Range.around(0xffff_ffff, 32).has(page)
}
