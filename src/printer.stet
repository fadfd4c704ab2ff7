// Writes a batch's answers just as answer_format.answer_line would, but with no branches.
//
// Vector code works out three digits for every octet. One shuffle for each address then drops the
// leading zeros, and puts in the dots.
part proofs/printer

import cpu/simd512
import ./answer_format
import ./batch { Batch, capacity, no_range }
import ./lines { Rows, Width, row_size }
import ./output { Output }
import ./ranges { Address, PrefixLength, Range }

// A line has at most 51 bytes, and whole rows are stored even where less is needed.
const line_room = 64

// This is scratch space, which is kept to save clearing it for every batch.
pub type Printer {
  firsts: [Address; capacity] = [0; capacity],
  rp_digits: Digits = Digits {},
  first_digits: Digits = Digits {},
}

// An address's row has four words: the hundreds of its octets, their tens, their ones, and the
// separators. The last octet is in each word's first byte.
type Digits {
  rows: [u8; capacity * row_size] = [0; capacity * row_size],
  shapes: [Shape; capacity] = [0; capacity],
}

// Two bits for each octet, with the last lowest, that say how many digits it has after its first.
type Shape = u8

// The shape of an address that isn't printed.
const absent: Shape = 0xff

const space_at = 12
const dot_at = 13

// For each shape, where in a row each byte of the text comes from. The text starts with a space.
fn sources_of(shape: Int) -> List<u8> {
  proved require 0 <= shape < 256
  claim result == sources_for(shape) and result.size <= row_size

  var sources = List<u8>()
  if shape == absent { return sources }
  for octet in reverse 0..4 {
    sources.push(if octet == 3 { space_at } else { dot_at })
    extra_digits = min((shape >> (2 * octet)) & 3, 2)
    for word in 2 - extra_digits..3 { sources.push(u8(4 * word + octet)) }
  }

  sources
}

// `endings` has the end of a line for each prefix length, with its width in the last byte.
type Tables { shuffles: [[u8; row_size]; 256], widths: [Width; 256], endings: [u64; 256] }
  claim every shape in 0..256 { @shuffles[shape][..@widths[shape]] == sources_for(shape) }
  claim every length in 0..=no_range { is_ending(@endings[length], length) }

// These are one value, so that the printing loop needs just one register for them.
const tables = Tables.new()

fn Tables.new() -> Tables {
  var shuffles = [[u8(0); row_size]; 256], widths = [Width(0); 256], endings = [u64(0); 256]
  for shape in 0..256 {
    sources = sources_of(shape)
    shuffles[shape][..sources.size].copy_from(sources)
    widths[shape] = Width(sources.size)
  }

  for length in 0..no_range + 1 {
    invariant every done in 0..length { is_ending(endings[done], done) }

    text = if length == no_range { " none\n" } else { "/{length}\n" }
    proof ending_is_packed(text, length)
    endings[length] = text.bytes.load_le64_padded() | (u64(text.size) << 56)
  }

  Tables { shuffles, widths, endings }
}

pub fn Printer.new() -> Printer { Printer {} }

// Adds a line to `output` for each group of the batch, whose own text is in `groups`.
pub simd fn Printer.print(edit self, batch: Batch, groups: Rows, edit output: Output) {
  proved require every at in 0..batch.count {
    batch.lengths[at] <= no_range
      and groups.row(at)[..groups.widths[at]] == ip_dotted(batch.groups[at])
  }

  claim output.bytes() == (old output).bytes() + lines_for(batch, batch.count)
  claim never panics

  simd512.enable()
  for at in 0..batch.count {
    host_bits = u32(0xffff_ffff) >> Int(min(batch.lengths[at], 31))
    @firsts[at] = batch.groups[at] & if batch.lengths[at] >= 32 { 0xffff_ffff } else { ~host_bits }
    proof mask_gives_first(@firsts[at], batch.groups[at], batch.lengths[at])
  }

  @rp_digits.set(batch.rps, batch)
  @first_digits.set(@firsts, batch)
  output.add(batch.count * line_room, (edit room) => {
    var size: Size = 0
    for at in 0..batch.count {
      invariant size <= at * line_room and room[..size] == lines_for(batch, at)

      size += @write_line(batch, groups, at, edit room[size..size + line_room])
    }

    size
  })
}

// Adds the line for each of the first `count` groups.
pub spec fn lines_for(batch: Batch, count: Int) -> [u8] {
  require count <= batch.count, every at in 0..count { batch.lengths[at] <= no_range }
  decreases count

  if count <= 0 { return [] }
  lines_for(batch, count - 1)
    + answer_format.line_for(batch.groups[count - 1], batch.answer(Size(count - 1)))
    + "\n"
}

// Writes one group's line, and returns its size.
inline fn Printer.write_line(self, batch: Batch, groups: Rows, at: Size, edit line: [u8]) -> Size {
  require line.size == line_room
  proved require at < batch.count and batch.lengths[at] <= no_range
  proved require groups.row(at)[..groups.widths[at]] == ip_dotted(batch.groups[at])
  proved require is_first(@firsts[at], batch.groups[at], batch.lengths[at])
  proved require @rp_digits.holds(at, batch.rps[at], batch.lengths[at])
  proved require @first_digits.holds(at, @firsts[at], batch.lengths[at])
  claim result <= line_room
    and line[..result] == answer_format.line_for(batch.groups[at], batch.answer(at)) + "\n"

  spec length = batch.lengths[at]
  line[..row_size].copy_from(groups.text[at * row_size..][..row_size])
  rp_at = Int(groups.widths[at])
  proof digits_spell_address(@rp_digits, at, batch.rps[at], length)
  proof digits_spell_address(@first_digits, at, @firsts[at], length)
  range_at = rp_at + @rp_digits.write(at, edit line[rp_at..rp_at + row_size])
  prove line[..range_at] == ip_dotted(batch.groups[at]) + @rp_digits.text(at)
  ending_at = range_at + @first_digits.write(at, edit line[range_at..range_at + row_size])
  spec start = line[..ending_at]
  ending = tables.endings[batch.lengths[at]]
  prove is_ending(ending, length)
  line.store_le64(ending_at, ending)
  prove every k in 0..8 { line[ending_at + k] == byte_of(ending, k) }
  prove line[..ending_at + Int(ending >> 56)] == start + ending_for(length)
  ending_at + Int(ending >> 56)
}

inline fn Digits.set(edit self, addresses: [Address; capacity], batch: Batch) {
  claim every at in 0..batch.count { @holds(at, addresses[at], batch.lengths[at]) }

  for block in 0..batch.count.ceil_div(16) {
    at = block * 16
    var hundreds = [u32(0); 16], tens = [u32(0); 16], ones = [u32(0); 16], shapes = [u32(0); 16]
    for k in 0..16 {
      invariant every j in 0..k { are_digits(hundreds[j], tens[j], ones[j], addresses[at + j]) }
      invariant every j in 0..k { shapes[j] == shape_of(addresses[at + j]) }

      address = addresses[at + k]
      proof octets_are_divided(address)
      by_10 = divide_octets(address, 205, 11)
      by_100 = divide_octets(address, 41, 12)
      hundreds[k] = by_100 | 0x3030_3030
      tens[k] = (by_10 -% by_100 *% 10) | 0x3030_3030
      ones[k] = (address -% by_10 *% 10) | 0x3030_3030

      // The product brings each byte's low two bits together at the top.
      shapes[k] = ((nonzero_bytes(by_10) +% nonzero_bytes(by_100)) *% 0x0104_1040) >> 24
    }

    for k in 0..16 {
      invariant every i in 0..at + k { has_digits(@rows, i, addresses[i]) }

      @rows.store_le32((at + k) * row_size, hundreds[k])
      @rows.store_le32((at + k) * row_size + 4, tens[k])
      @rows.store_le32((at + k) * row_size + 8, ones[k])
      @rows.store_le32((at + k) * row_size + space_at, (u32('.') << 8) | u32(' '))
      prove has_digits(@rows, at + k, addresses[at + k])
    }

    for k in 0..16 {
      @shapes[at + k] = if batch.lengths[at + k] == no_range { absent } else { u8.wrap(shapes[k]) }
    }
  }
}

// Multiplies each octet by `factor` / 2^`shift`, which is exact enough to divide it by 10 or 100.
inline fn divide_octets(address: Address, factor: u32, shift: Int) -> u32 {
  mask = (u32(0xffff) >> shift) * 0x1_0001
  even = (((address & 0x00ff_00ff) *% factor) >> shift) & mask
  odd = ((((address >> 8) & 0x00ff_00ff) *% factor) >> shift) & mask
  even | (odd <<% 8)
}

// Turns each byte that isn't 0 into 1. None may be over 128.
inline fn nonzero_bytes(bytes: u32) -> u32 { ((bytes +% 0x7f7f_7f7f) >> 7) & 0x0101_0101 }

// Writes a space and an address, and returns their width.
inline fn Digits.write(self, at: Size, edit into: [u8]) -> Width {
  require into.size == row_size
  proved require at < capacity
  claim into[..result] == @text(at)

  shape = @shapes[at]
  var digits = [u8(0); row_size], sources = [u8(0); row_size], text = [u8(0); row_size]
  for k in 0..row_size { digits[k] = @rows[at * row_size + k] }
  for k in 0..row_size { sources[k] = tables.shuffles[shape][k] }
  for k in 0..row_size { text[k] = digits[sources[k] % row_size] }
  for k in 0..row_size { into[k] = text[k] }
  tables.widths[shape]
}
