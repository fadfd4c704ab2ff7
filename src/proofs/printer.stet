// What the printer's rows and tables hold, and why a shuffle of a row spells its address.
part of printer

spec fn octet_of(address: Address, octet: Int) -> u8 {
  require 0 <= octet < 4

  u8.wrap(address >> (8 * octet))
}

spec fn extra_digits_of(value: u8) -> Int { Int(value >= 10) + Int(value >= 100) }

spec fn shape_of(address: Address) -> Int {
  extra_digits_of(octet_of(address, 0))
    + 4 * extra_digits_of(octet_of(address, 1))
    + 16 * extra_digits_of(octet_of(address, 2))
    + 64 * extra_digits_of(octet_of(address, 3))
}

spec fn shape_for(address: Address, length: Int) -> Int {
  if length == no_range { absent } else { shape_of(address) }
}

spec fn is_split(hundreds: u8, tens: u8, ones: u8, value: u8) -> Bool {
  hundreds == '0' + value / 100 and tens == '0' + value / 10 % 10 and ones == '0' + value % 10
}

spec fn are_digits(hundreds: u32, tens: u32, ones: u32, address: Address) -> Bool {
  every octet in 0..4 {
    is_split(
      octet_of(hundreds, octet),
      octet_of(tens, octet),
      octet_of(ones, octet),
      octet_of(address, octet),
    )
  }
}

spec fn is_row_of(row: [u8], address: Address) -> Bool {
  row.size == row_size and row[space_at] == ' ' and row[dot_at] == '.' and every octet in 0..4 {
    is_split(row[octet], row[4 + octet], row[8 + octet], octet_of(address, octet))
  }
}

spec fn has_digits(rows: [u8], at: Int, address: Address) -> Bool {
  0 <= at
    and (at + 1) * row_size <= rows.size
    and is_row_of(rows[at * row_size..(at + 1) * row_size], address)
}

spec fn Digits.holds(self, at: Int, address: Address, length: Int) -> Bool {
  has_digits(@rows, at, address) and @shapes[at] == shape_for(address, length)
}

// Returns the sources of one octet, and of the space or the dot before it.
spec fn octet_sources(shape: Int, octet: Int) -> [u8] {
  require 0 <= shape < 256, 0 <= octet < 4

  extra_digits = (shape >> (2 * octet)) & 3
  before = if octet == 3 { u8(space_at) } else { u8(dot_at) }
  (hundreds, tens, ones) = (u8(octet), u8(4 + octet), u8(8 + octet))
  if extra_digits == 0 { return [before, ones] }
  if extra_digits == 1 { [before, tens, ones] } else { [before, hundreds, tens, ones] }
}

spec fn sources_from(shape: Int, octet: Int) -> [u8] {
  require 0 <= shape < 256, 0 <= octet <= 4
  decreases 4 - octet
  claim result.size <= 4 * (4 - octet)

  if octet == 4 { [] } else { sources_from(shape, octet + 1) + octet_sources(shape, octet) }
}

spec fn sources_for(shape: Int) -> [u8] {
  require 0 <= shape < 256

  if shape == absent { [] } else { sources_from(shape, 0) }
}

spec fn shuffled(row: [u8], sources: [u8]) -> [u8] {
  require row.size == row_size

  sources.map(source => row[source % row_size])
}

spec fn Digits.text(self, at: Int) -> [u8] {
  require 0 <= at < capacity

  shuffled(@rows[at * row_size..(at + 1) * row_size], sources_for(@shapes[at]))
}

spec fn ending_for(length: Int) -> [u8] {
  if length == no_range { " none\n" } else { "/" + signed_decimal(length) + "\n" }
}

spec fn is_ending(word: u64, length: Int) -> Bool {
  text = ending_for(length)
  word >> 56 == text.size
    and text.size <= 6
    and every k in 0..text.size { byte_of(word, k) == text[k] }
}

spec fn is_first(first: Address, group: Address, length: u8) -> Bool {
  length > 32 or first == Range.around(group, PrefixLength(length)).first
}

proof fn ending_is_packed(text: [u8], length: Int) {
  require 0 <= length <= no_range, text == ending_for(length)
  claim text.size <= 6 and is_ending(text.load_le64_padded() | (u64(text.size) << 56), length)

  prove text.size <= 6 by {
    if length < no_range { digits_of_octet(u8(length)) }
  }
}

proof fn mask_gives_first(first: Address, group: Address, length: u8) {
  require first
    == group & if length >= 32 { 0xffff_ffff } else { ~(u32(0xffff_ffff) >> Int(min(length, 31))) }
  claim is_first(first, group, length)
}

proof fn octets_are_divided(address: Address) {
  spec (by_10, by_100) = (divide_octets(address, 205, 11), divide_octets(address, 41, 12))
  claim are_digits(
    by_100 | 0x3030_3030,
    (by_10 -% by_100 *% 10) | 0x3030_3030,
    (address -% by_10 *% 10) | 0x3030_3030,
    address,
  ) by bits
  claim ((nonzero_bytes(by_10) +% nonzero_bytes(by_100)) *% 0x0104_1040) >> 24
    == shape_of(address) by bits
}

proof fn digits_of_octet(value: u8) {
  spec (hundreds, tens, ones) =
    (u8(48 + value / 100), u8(48 + value / 10 % 10), u8(48 + value % 10))
  claim if value < 10 { signed_decimal(value) == [ones] }
  claim if 10 <= value < 100 { signed_decimal(value) == [tens, ones] }
  claim if value >= 100 { signed_decimal(value) == [hundreds, tens, ones] }
}

proof fn octet_is_spelled(row: [u8], address: Address, octet: Int) {
  require is_row_of(row, address), 0 <= octet < 4
  claim shuffled(row, octet_sources(shape_of(address), octet))
    == [if octet == 3 { u8(' ') } else { u8('.') }] + signed_decimal(octet_of(address, octet))

  digits_of_octet(octet_of(address, octet))
  prove (shape_of(address) >> (2 * octet)) & 3 == extra_digits_of(octet_of(address, octet))
}

proof fn digits_spell_address(digits: Digits, at: Int, address: Address, length: Int) {
  require digits.holds(at, address, length)
  claim if length == no_range {
    digits.text(at) == []
  } else {
    digits.text(at) == " " + ip_dotted(address)
  }

  if length == no_range { return }
  (row, shape) = (digits.rows[at * row_size..(at + 1) * row_size], shape_of(address))
  octet_is_spelled(row, address, 3)
  octet_is_spelled(row, address, 2)
  octet_is_spelled(row, address, 1)
  octet_is_spelled(row, address, 0)
  prove sources_for(shape)
      == octet_sources(shape, 3)
        + octet_sources(shape, 2)
        + octet_sources(shape, 1)
        + octet_sources(shape, 0) by {
    unfold sources_from(shape, 0) 5
  }

  prove digits.text(at)
    == shuffled(row, octet_sources(shape, 3))
      + shuffled(row, octet_sources(shape, 2))
      + shuffled(row, octet_sources(shape, 1))
      + shuffled(row, octet_sources(shape, 0))
  prove octet_of(address, 3) == address / 0x100_0000
    and octet_of(address, 2) == address / 0x1_0000 % 256
  prove octet_of(address, 1) == address / 256 % 256 and octet_of(address, 0) == address % 256
}
