// Finds a batch of lines, and reads an address from each, with vector instructions.
//
// This is a shortcut for text that's written in the usual way. It accepts nothing that
// notation.stet wouldn't, and the caller passes whatever it refuses to that.
must not panic

part proofs/lines

import masks
import cpu/simd512
import ./batch { Count, capacity }
import ./ranges { Address }

// The longest address has 15 bytes, so a row has room for one and the byte after it.
pub const row_size = 16

pub type Width = u8 where it <= row_size

// Line n runs from `starts[n]` to `starts[n + 1]`. The search may note up to 64 more than it needs.
pub type Lines { pub readonly count: Count = 0, starts: [Size; capacity + 65] = [0; capacity + 65] }

// For each line, some text that should start with an address, and once it's parsed, how many bytes
// that has. The width is 0 if it was refused.
pub data Rows {
  text: [u8; capacity * row_size] = [0; capacity * row_size],
  widths: [Width; capacity] = [0; capacity],
}

// The text from a line on splits into that line, and then the rest.
pub proof fn line_is_next_part(text: [u8], start: Int, end: Int, parts: [[u8]], number: Int) {
  require is_line(text, start, end),
    0 <= number <= parts.size,
    text[start..].parts('\n') == parts[number..]
  claim number + 1 < parts.size and parts[number] == text[start..end - 1]
  claim text[end..].parts('\n') == parts[number + 1..]
}

pub fn Lines.new() -> Lines {
  claim result.end() == 0

  Lines {}
}

pub inline fn Lines.start(self, line: Count) -> Size { @starts[line] }

// Where the next batch of lines will start.
pub spec fn Lines.end(self) -> Size { @start(@count) }

// These are whole lines of the text, one after another.
pub spec fn Lines.are_in(self, text: [u8]) -> Bool {
  @end() <= text.size and every n in 0..@count { is_line(text, @start(n), @start(n + 1)) }
}

pub spec fn is_line(text: [u8], start: Int, end: Int) -> Bool {
  0 <= start < end <= text.size
    and text[end - 1] == '\n'
    and every i in start..end - 1 { text[i] != '\n' }
}

// Returns a line without its LF.
pub fn Lines.get(self, text: [u8], line: Size) -> [u8] {
  require line < @count, @start(line) < @start(line + 1) <= text.size

  text[@starts[line]..@starts[line + 1] - 1]
}

// Moves on to the text's next lines, and returns false if there are no more that end with LF.
pub simd fn Lines.advance(edit self, text: [u8]) -> Bool {
  require @start(@count) <= text.size
  claim @start(0) == (old self).end() and @are_in(text) and result == (@count > 0)
  claim if not result { not text[@end()..].has('\n') }
  claim terminates

  simd512.enable()
  var at = @starts[@count], found: Size = 0
  @starts[0] = at
  while found < capacity and at + 64 <= text.size {
    invariant @starts[0] == (old self).end() and are_noted(text, @starts, found, at)

    var ends = masks.bitmask_x64(k => text[at + k] == '\n')
    var next = found + 1
    proof block_is_begun(text, @starts, found, at, ends)
    spec first = next
    found += ends.count_ones()

    // Most blocks of addresses have four or five lines. Always noting five avoids a branch that the
    // processor couldn't predict, and a wrong one is overwritten later.
    for _pass in 0..5 {
      invariant @starts[0] == (old self).end() and is_noting(text, @starts, found, at, ends, next)
      invariant next == first + _pass

      proof end_is_noted(text, @starts, found, at, ends, next)
      @starts[next] = at + 1 + masks.first_set_bit(ends)
      (ends, next) = (masks.clear_first_set_bit(ends), next + 1)
    }

    while ends != 0 {
      invariant @starts[0] == (old self).end() and is_noting(text, @starts, found, at, ends, next)

      proof end_is_noted(text, @starts, found, at, ends, next)
      @starts[next] = at + 1 + masks.first_set_bit(ends)
      (ends, next) = (masks.clear_first_set_bit(ends), next + 1)
    }

    at += 64
  }

  while found < capacity and at < text.size {
    invariant @starts[0] == (old self).end() and are_noted(text, @starts, found, at)

    at += 1
    @starts[found + 1] = at
    found += Int(text[at - 1] == '\n')
  }

  @count = min(found, capacity)
  found > 0
}

pub spec fn Rows.row(self, row: Int) -> [u8] {
  require 0 <= row < capacity

  @text[row * row_size..(row + 1) * row_size]
}

pub spec fn Rows.has_copy(self, row: Int, text: [u8], start: Int) -> Bool {
  0 <= row < capacity and every i in 0..row_size { @row(row)[i] == (text.get(start + i) else 0) }
}

// The text starts with the address, which has this many bytes, and then the ending.
pub spec fn starts_with_address(text: [u8], address: Address, width: Int, ending: u8) -> Bool {
  0 <= width < text.size and text[..width] == ip_dotted(address) and text[width] == ending
}

// If the text's copy was accepted, the text itself has that address.
pub proof fn copy_is_faithful(
  rows: Rows,
  row: Int,
  text: [u8],
  start: Int,
  address: Address,
  width: Int,
  ending: u8,
) {
  require rows.has_copy(row, text, start), 0 <= start <= text.size, ending != 0
  require starts_with_address(rows.row(row), address, width, ending)
  claim starts_with_address(text[start..], address, width, ending)
}

// Fills a row with the text from `start` on. If that's too short, it ends the row with a zero.
pub inline fn Rows.set(edit self, row: Size, text: [u8], start: Size) {
  require row < capacity, start <= text.size
  claim @widths == old @widths and @has_copy(row, text, start)
  claim every other in 0..capacity { other == row or @row(other) == (old self).row(other) }

  edit into = @text[row * row_size..][..row_size]
  if start + row_size <= text.size {
    into.copy_from(text[start..start + row_size])
  } else {
    into.fill(0)
    into[..text.size - start].copy_from(text[start..])
  }
}

// Reads the address in each of the first `count` rows, and refuses it unless `ending` follows.
pub simd fn Rows.parse(edit self, count: Count, ending: u8, edit addresses: [Address; capacity]) {
  claim @text == old @text
  claim every row in 0..count {
    @widths[row] == 0 or starts_with_address(@row(row), addresses[row], @widths[row], ending)
  }

  simd512.enable()
  for block in 0..count.ceil_div(16) {
    at = block * 16

    // A lane holds a row in four words, and shifts each octet out of them as it's read.
    var words = [[u32(0); 16]; 4], address = [u32(0); 16], bits = [u32(0); 16]
    var faults = [u32(0); 16]
    for k in 0..16 {
      invariant every j in 0..k {
        has_read(@row(at + j), 0, ending, lane(words, address, bits, faults, j))
      }

      words[0][k] = @text.load_le32((at + k) * row_size)
      words[1][k] = @text.load_le32((at + k) * row_size + 4)
      words[2][k] = @text.load_le32((at + k) * row_size + 8)
      words[3][k] = @text.load_le32((at + k) * row_size + 12)
    }

    for place in 0..4 {
      invariant every j in 0..16 {
        has_read(@row(at + j), place, ending, lane(words, address, bits, faults, j))
      }

      for k in 0..16 {
        invariant every j in 0..16 {
          has_read(
            @row(at + j),
            if j < k { place + 1 } else { place },
            ending,
            lane(words, address, bits, faults, j),
          )
        }

        spec before = lane(words, address, bits, faults, k)
        octet = first_octet(words[0][k], if place < 3 { '.' } else { ending })
        address[k] = (address[k] <<% 8) | octet.value
        bits[k] = bits[k] +% (32 - octet.spare_bits)
        faults[k] |= octet.faults
        words[0][k] = shifted(words[0][k], words[1][k], octet.spare_bits)
        words[1][k] = shifted(words[1][k], words[2][k], octet.spare_bits)
        words[2][k] = shifted(words[2][k], words[3][k], octet.spare_bits)
        proof octet_is_read(
          @row(at + k),
          place,
          ending,
          before,
          octet,
          lane(words, address, bits, faults, k),
        )
      }
    }

    for k in 0..16 {
      invariant every row in 0..at + k {
        @widths[row] == 0 or starts_with_address(@row(row), addresses[row], @widths[row], ending)
      }

      proof address_is_read(@row(at + k), ending, lane(words, address, bits, faults, k))
      addresses[at + k] = address[k]
      @widths[at + k] = Width(if faults[k] == 0 { (bits[k] / 8) -% 1 } else { 0 })
    }
  }
}

// Returns whether any of the first `count` rows was refused.
pub simd fn Rows.has_refused(self, count: Count) -> Bool {
  claim if not result {
    every row in 0..count { @widths[row] != 0 }
  }

  var narrowest: u8 = row_size
  for row in 0..count { narrowest = min(narrowest, @widths[row]) }
  narrowest == 0
}

type SpareBits = u32 where it <= 16

// `spare_bits` is how much of the word comes after the octet and its ending. `faults` is 0 if the
// word starts with a number up to 255 that has no leading zero, and then the ending.
data Octet { value: u32, spare_bits: SpareBits, faults: u32 }

inline fn first_octet(word: u32, ending: u8) -> Octet {
  claim if result.faults == 0 { is_octet(word, ending, result) } by bits
  claim result.spare_bits % 8 == 0

  // This turns digits into their values. Bit 4 is then set in each of the endings.
  bytes = word ^ 0x3030_3030
  has_one_digit = (bytes & 0x1000) != 0
  spare_bits: SpareBits = if has_one_digit { 16 } else if (bytes & 0x10_0000) != 0 { 8 } else { 0 }

  // From the lowest byte up, this has the hundreds, the tens, the ones and the ending.
  aligned = bytes <<% Int(spare_bits)
  value = (((aligned & 0x0f_000f) *% 0x64_0001) >> 16) +% ((aligned >> 8) & 15) *% 10

  // Adding 6 carries out of a digit that's over 9.
  misspelled = ((aligned | (aligned +% 0x06_0606)) & 0xfff0_f0f0) ^ (u32(ending ^ 0x30) << 24)
  leading_zero: u32 = if has_one_digit | ((bytes & 0xff) != 0) { 0 } else { 1 }
  Octet { value, spare_bits, faults: misspelled | leading_zero | (value >> 8) }
}

// Returns the spare bits of `low`, with the start of `high` after them.
inline fn shifted(low: u32, high: u32, spare_bits: SpareBits) -> u32 {
  claim result == u32.wrap(((u64(high) << 32) | u64(low)) >> (32 - spare_bits))

  ((low >> 16) >> Int(16 - spare_bits)) | (high <<% Int(spare_bits))
}
