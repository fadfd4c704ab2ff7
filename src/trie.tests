import ./helpers { nearby, range_nearby }
import ./ranges { PrefixLength }

test "a range of any length labels its own addresses and no others" {
  range = Range.around(0xef55_aa55, PrefixLength(each(0..=32)))
  last = range.first + ranges.size_of(range.length) - 1
  trie = Trie.new([Entry { range, label: 7 }])
  expect trie.label(range.first) == 7 and trie.label(Address(last)) == 7
  for outside in [Int(range.first) - 1, last + 1] {
    if Address.of(outside) is some(address) { expect trie.label(address) == 0 }
  }
}

test "an address has the label of the narrowest range that contains it" (
  base: Address,
  steps: List<(u8, PrefixLength, Label)>,
) {
  var entries = steps.map(((pick, length, label)) => {
    Entry { range: range_nearby(base, pick, length), label }
  })

  entries.sort_by(entry => entry.range.order())
  entries.dedup_by(entry => entry.range)
  trie = Trie.new(entries)
  for address in nearby(base) {
    containing = entries.filter(entry => entry.range.contains(address))
    expect trie.label(address) == (containing.max_by(entry => entry.range.length)?.label else 0)
  }
}

test "a node can have a run for every child, or one for them all" {
  first = each(0, 0xef01_0200, 0xffff_ffc0)
  step = each(0, 1)
  entries = List.filled_by(64, i => {
    Entry { range: Range { first: Address(first + i), length: 32 }, label: 1 + i * step }
  })

  trie = Trie.new(entries)
  for entry in entries { expect trie.label(entry.range.first) == entry.label }
  expect trie.label(Address.wrap(first - 1)) == 0 and trie.label(Address.wrap(first + 64)) == 0
}
