import ./ranges { PrefixLength }

test "a range of any length labels its own addresses and no others" {
  range = Range.around(0xef55_aa55, PrefixLength(each(0..=32)))
  last = range.first + ranges.size_of(range.length) - 1
  var trie = Trie.new()
  trie.assign(range, 7)
  expect trie.label(range.first) == 7 and trie.label(Address(last)) == 7
  for outside in [Int(range.first) - 1, last + 1] {
    if Address.of(outside) is some(address) { expect trie.label(address) == 0 }
  }
}

// Each address is one bit away from `base`, so the ranges nest and share nodes.
test "an address has the label of the last range that contained it" (
  base: Address,
  steps: List<(u8, PrefixLength, Label)>,
) {
  nearby = List.filled_by(33, bit => base ^ Address.wrap(1 << bit))
  var trie = Trie.new(), expected = List.filled(nearby.size, 0)
  for (pick, length, label) in steps {
    range = Range.around(nearby[Int(pick) % nearby.size], length)
    trie.assign(range, label)
    for i, address in nearby {
      if range.contains(address) { expected[i] = label }
    }
  }

  expect nearby.map(address => trie.label(address)) == expected
}
