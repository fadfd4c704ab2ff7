// Why the vector code finds every line, and reads each address right.
part of lines

// The first `count` lines have been noted, and no other ends before `at`.
spec fn are_noted(text: [u8], starts: [Size], count: Int, at: Int) -> Bool {
  0 <= count < starts.size
    and starts[count] <= at <= text.size
    and (every n in 0..count { is_line(text, starts[n], starts[n + 1]) })
    and every i in starts[count]..at { text[i] != '\n' }
}

// `ends` has the LFs of the block at `at` that are still to be noted, which bring it to `found`.
spec fn is_noting(text: [u8], starts: [Size], found: Int, at: Int, ends: u64, next: Int) -> Bool {
  (noted, first) = (found - ends.count_ones(), masks.first_set_bit(ends))
  0 <= at
    and at + 64 <= text.size
    and are_noted(text, starts, noted, at + first)
    and (next == noted + 1 or ends == 0 and next > noted)
    and every k in first..64 { has_bit(ends, k) == (text[at + k] == '\n') }
}

proof fn block_is_begun(text: [u8], starts: [Size], found: Int, at: Int, ends: u64) {
  require are_noted(text, starts, found, at), at + 64 <= text.size
  require every k in 0..64 { has_bit(ends, k) == (text[at + k] == '\n') }
  claim is_noting(text, starts, found + ends.count_ones(), at, ends, found + 1)

  prove every i in at..at + masks.first_set_bit(ends) { text[i] != '\n' }
}

proof fn end_is_noted(text: [u8], starts: [Size], found: Int, at: Size, ends: u64, next: Int) {
  require is_noting(text, starts, found, at, ends, next), next < starts.size, at + 65 <= 1 << 56

  spec first = masks.first_set_bit(ends)
  spec left = masks.clear_first_set_bit(ends)
  claim is_noting(text, starts.with_item_at(next, Size(at + 1 + first)), found, at, left, next + 1)

  if ends != 0 {
    prove left.count_ones() == ends.count_ones() - 1
    prove masks.first_set_bit(left) > first
    prove every i in at + first + 1..at + masks.first_set_bit(left) { text[i] != '\n' }
  }
}

spec data Lane { words: [u32; 4], address: u32, bits: u32, faults: u32 }

spec fn lane(
  words: [[u32; 16]; 4],
  address: [u32; 16],
  bits: [u32; 16],
  faults: [u32; 16],
  k: Int,
) -> Lane {
  require 0 <= k < 16

  Lane {
    words: [words[0][k], words[1][k], words[2][k], words[3][k]],
    address: address[k],
    bits: bits[k],
    faults: faults[k],
  }
}

// Returns the first `count` octets of an address, each with the byte that follows it.
spec fn octets_text(octets: Int, count: Int, ending: u8) -> [u8] {
  decreases count

  if count <= 0 { return [] }
  octets_text(octets / 256, count - 1, ending)
    + signed_decimal(octets % 256)
    + [if count < 4 { '.' } else { ending }]
}

// The lane has read `count` octets. Its words go on from there, though each octet uses one up.
spec fn has_read(row: [u8], count: Int, ending: u8, lane: Lane) -> Bool {
  opaque
  size = Int(lane.bits) / 8
  row.size == row_size
    and 0 <= count <= 4
    and lane.bits % 8 == 0
    and 2 * count <= size <= 4 * count
    and (every j in 0..4 - count { lane.words[j] == row.load_le32(size + 4 * j) })
    and (lane.faults != 0
      or lane.address < 1 << (8 * count)
        and row[..size] == octets_text(lane.address, count, ending))
}

spec fn byte_at(word: u32, at: Int) -> u32 {
  require 0 <= at < 4

  (word >> (8 * at)) & 0xff
}

spec fn is_digit(byte: u32) -> Bool { 48 <= byte <= 57 }

spec fn is_octet(word: u32, ending: u8, octet: Octet) -> Bool {
  (a, b, c, d) = (byte_at(word, 0), byte_at(word, 1), byte_at(word, 2), byte_at(word, 3))
  octet.value <= 255
    and is_digit(a)
    and if octet.spare_bits == 16 {
      b == ending and octet.value == a - 48
    } else if octet.spare_bits == 8 {
      a != 48 and is_digit(b) and c == ending and octet.value == 10 * a + b - 11 * 48
    } else {
      a != 48
        and is_digit(b)
        and is_digit(c)
        and d == ending
        and octet.value == 100 * a + 10 * b + c - 111 * 48
    }
}

proof fn words_are_shifted(row: [u8], at: Int, spare_bits: SpareBits) {
  require 0 <= at, at + 8 <= row.size, spare_bits % 8 == 0
  claim shifted(row.load_le32(at), row.load_le32(at + 4), spare_bits)
      == row.load_le32(at + 4 - spare_bits / 8) by {
    cases spare_bits
  }
}

proof fn octet_is_spelled(row: [u8], at: Int, ending: u8, octet: Octet) {
  require 0 <= at,
    at + 4 <= row.size,
    octet.spare_bits % 8 == 0,
    is_octet(row.load_le32(at), ending, octet)
  claim row[at..at + 4 - octet.spare_bits / 8] == signed_decimal(octet.value) + [ending]
}

proof fn octet_is_read(row: [u8], place: Int, ending: u8, before: Lane, octet: Octet, after: Lane) {
  spec follower = if place < 3 { u8('.') } else { ending }

  require 0 <= place < 4, has_read(row, place, ending, before), octet.spare_bits % 8 == 0
  require octet.faults != 0 or is_octet(before.words[0], follower, octet)
  require after.address == (before.address <<% 8) | octet.value
  require after.bits == before.bits +% u32(32 - octet.spare_bits),
    after.faults == before.faults | octet.faults
  require every j in 0..3 {
    after.words[j] == shifted(before.words[j], before.words[j + 1], octet.spare_bits)
  }

  claim has_read(row, place + 1, ending, after)

  (size, new_size) = (Int(before.bits) / 8, Int(after.bits) / 8)
  prove every j in 0..3 - place { after.words[j] == row.load_le32(new_size + 4 * j) } by {
    words_are_shifted(row, size + 4 * j, octet.spare_bits)
  }

  if after.faults == 0 {
    prove before.faults == 0 and octet.faults == 0
    octet_is_spelled(row, size, follower, octet)
    prove after.address == before.address * 256 + octet.value
  }
}

proof fn address_is_read(row: [u8], ending: u8, lane: Lane) {
  require has_read(row, 4, ending, lane)
  claim 8 <= lane.bits / 8 <= row_size
  claim lane.faults != 0 or starts_with_address(row, lane.address, lane.bits / 8 - 1, ending)
}
