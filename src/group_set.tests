import ./ranges { PrefixLength, multicast }

test "an empty set has no groups" (block: Range) {
  set = GroupSet.new([])
  expect set.count() == 0 and not set.meets(block) and set.groups_in(block).is_empty()
}

test "a range is counted once, whatever else is inside it" {
  inner = Range { first: each(0xe000_0000, 0xefff_ffff), length: 32 }
  expect GroupSet.new(each([inner, multicast], [multicast, inner, multicast])).count() == 1 << 28
}

// The ranges are among 256 addresses, so they nest, touch and repeat.
test "a set has just the groups of its ranges" (drawn: List<(u8, u8)>, around: (u8, u8)) {
  base: Address = each(0, 0xef01_0200, 0xffff_ff00)
  narrow = drawn.first_items(20)
    .map(((low, bits)) => { Range.around(base + low, PrefixLength(32 - bits % 6)) })

  set = GroupSet.new(narrow)
  groups = List
    .filled_by(256, low => Address(base + low))
    .filter(group => narrow.any(range => range.contains(group)))
  expect set.count() == groups.size

  block = Range.around(base + around.0, PrefixLength(32 - around.1 % 10))
  expect set.groups_in(block) == groups.filter(group => block.contains(group))
  expect set.meets(block) == groups.any(group => block.contains(group))
}
