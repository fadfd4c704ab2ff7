test "a range contains both of its ends, and neither neighbor" {
  range = Range { first: 0xef01_0000, length: 16 }
  expect range.contains(0xef01_0000) and range.contains(0xef01_ffff)
  expect not range.contains(0xef00_ffff) and not range.contains(0xef02_0000)
}

test "a /0 contains every address" (group: Address) {
  expect Range { first: 0, length: 0 }.contains(group)
}

test "a /32 contains only its own address" (first: Address, group: Address) {
  expect Range { first, length: 32 }.contains(group) == (group == first)
}

test "the range around an address contains it" (address: Address, length: PrefixLength) {
  range = Range.around(address, length)
  expect range.contains(address) and range.length == length
}
