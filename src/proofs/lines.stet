// Why the vector code finds every line.
part of lines

// The first `count` lines have been noted, and no other ends before `at`.
spec fn are_noted(text: [u8], starts: [Size], count: Int, at: Int) -> Bool {
  0 <= count < starts.size
    and starts[count] <= at <= text.size
    and (every n in 0..count { is_line(text, starts[n], starts[n + 1]) })
    and every i in starts[count]..at { text[i] != '\n' }
}

// `ends` has the LFs of the block at `at` that are still to be noted, which bring it to `found`.
spec fn is_noting(text: [u8], starts: [Size], found: Int, at: Int, ends: u64, next: Int) -> Bool {
  (noted, first) = (found - ends.count_ones(), masks.first_set_bit(ends))
  0 <= at
    and at + 64 <= text.size
    and are_noted(text, starts, noted, at + first)
    and (next == noted + 1 or ends == 0 and next > noted)
    and every k in first..64 { has_bit(ends, k) == (text[at + k] == '\n') }
}

proof fn block_is_begun(text: [u8], starts: [Size], found: Int, at: Int, ends: u64) {
  require are_noted(text, starts, found, at), at + 64 <= text.size
  require every k in 0..64 { has_bit(ends, k) == (text[at + k] == '\n') }
  claim is_noting(text, starts, found + ends.count_ones(), at, ends, found + 1)

  prove every i in at..at + masks.first_set_bit(ends) { text[i] != '\n' } by {
    prove not has_bit(ends, i - at)
  }
}

proof fn end_is_noted(text: [u8], starts: [Size], found: Int, at: Size, ends: u64, next: Int) {
  require is_noting(text, starts, found, at, ends, next), next < starts.size, at + 65 <= 1 << 56

  spec first = masks.first_set_bit(ends)
  spec left = masks.clear_first_set_bit(ends)
  claim is_noting(text, starts.with_item_at(next, Size(at + 1 + first)), found, at, left, next + 1)

  if ends != 0 {
    prove left.count_ones() == ends.count_ones() - 1
    prove masks.first_set_bit(left) > first
    prove every i in at + first + 1..at + masks.first_set_bit(left) { text[i] != '\n' } by {
      prove not has_bit(left, i - at)
    }
  }
}
