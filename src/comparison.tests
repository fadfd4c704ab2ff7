import ./helpers { candidates_in }

fn all_moves(comparison: Comparison) -> List<Move> {
  List.filled_by(block_count, number => comparison.moves_in_block(number)).flatten()
}

fn moves_between_texts(old_text: Str, new_text: Str) -> List<Move> {
  all_moves(Comparison(candidates_in(old_text), candidates_in(new_text), [multicast]))
}

test "the blocks reach both ends of 224.0.0.0/4" {
  moves = moves_between_texts("224.0.0.0/32 10.0.0.1", "239.255.255.255/32 10.0.0.2")
  expect moves.map(move => move.group) == [0xe000_0000, 0xefff_ffff]
}

test "a group that keeps its RP under another range doesn't move" {
  wide = "239.0.0.0/8 10.0.0.1\n"
  expect moves_between_texts(wide, "{wide}239.1.2.0/24 10.0.0.1").is_empty()
}

test "a change to a range that never wins moves nothing" {
  halves = "239.1.2.0/32 10.0.0.1\n239.1.2.1/32 10.0.0.2\n"
  expect moves_between_texts("{halves}239.1.2.0/31 10.0.0.3", "{halves}239.1.2.0/31 10.0.0.4")
    .is_empty()
}

// These 512 groups are the end of one block and the start of the next.
const window_start = 0xef01_3f00
const window_block = (window_start - 0xe000_0000) / block_size

data DrawnRange { is_high: Bool, low: u8, bits: u8 }
data DrawnEntry { range: DrawnRange, rp: u8, is_in_old: Bool, is_in_new: Bool }

fn DrawnRange.range(self) -> Range {
  Range.around(Address(window_start + 256 * Int(@is_high) + @low), PrefixLength(32 - @bits % 9))
}

fn DrawnEntry.candidate(self) -> Candidate {
  Candidate { range: @range.range(), rp: 0x0a00_0000 + Address(@rp % 6) }
}

test "the moves are the compared groups that the scan gives different RPs" (
  drawn: List<DrawnEntry>,
  drawn_only: List<DrawnRange>?,
) {
  entries = drawn.first_items(20)
  old_table = entries.filter(entry => entry.is_in_old).map(entry => entry.candidate())
  new_table = entries.filter(entry => entry.is_in_new).map(entry => entry.candidate())
  only = drawn_only.map(all => all.first_items(20).map(range => range.range())) else [multicast]

  var expected = List<Move>()
  for offset in 0..512 {
    group = Address(window_start + offset)
    old_answer = election.scan(old_table, group)
    new_answer = election.scan(new_table, group)
    if only.any(range => range.contains(group)) and old_answer?.rp != new_answer?.rp {
      expected.push(Move { group, change: Change { old_answer, new_answer } })
    }
  }

  comparison = Comparison(old_table, new_table, only)
  expect comparison.moves_in_block(window_block) + comparison.moves_in_block(window_block + 1)
    == expected
}

// The answers would be the same if every block were looked up, but they'd take seconds.
test "only the blocks of a changed entry are looked up" {
  wide = candidates_in("224.0.0.0/4 10.0.0.1\n224.0.0.0/4 10.0.0.2")
  edited = wide.reversed() + wide + candidates_in("239.1.0.0/16 10.0.0.3")
  expect Comparison(wide, edited, [multicast]).changed.count() == 1 << 16
}
