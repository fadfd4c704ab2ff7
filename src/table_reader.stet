// Reads a table just as notation.parse_table does, but takes a shortcut for each line that's only a
// range, a space and an RP.
import ./batch { capacity }
import ./election { Candidate }
import ./lines { Lines, Rows }
import ./notation
import ./ranges { Address, PrefixLength, Range }

pub fn parse_table(text: [u8]) -> List<Candidate> {
  tested claim same as notation.parse_table

  body = text.strip_prefix(notation.byte_order_mark) else text
  var candidates = List<Candidate>(), lines = Lines.new(), lines_before = 0
  var range_rows = Rows {}, firsts = [Address(0); capacity], lengths = [u8(0); capacity]
  var rp_rows = Rows {}, rps = [Address(0); capacity]
  while lines.advance(body) {
    for line in 0..lines.count { range_rows.set(line, body, lines.start(line)) }
    range_rows.parse(lines.count, '/', edit firsts)
    for line in 0..lines.count {
      length_at = lines.start(line) + range_rows.widths[line] + 1
      (length, width) = read_length(body.le32(length_at) else 0)
      lengths[line] = length
      rp_rows.set(line, body, length_at + width)
    }

    rp_rows.parse(lines.count, '\n', edit rps)
    for line in 0..lines.count {
      if range_rows.widths[line] != 0
          and rp_rows.widths[line] != 0
          and range_at(firsts[line], lengths[line]) is some(range) {
        candidates.push(Candidate { range, rp: rps[line] })
      } else {
        notation.add_line(edit candidates, lines.get(body, line), lines_before + line + 1)
      }
    }

    lines_before += lines.count
  }

  notation.add_line(edit candidates, body[lines.start(0)..], lines_before + 1)
  candidates
}

// If the word's bytes start with one or two digits and a space, this returns the number, and the
// width with the space. Otherwise it returns a number that's too large for a prefix length.
inline fn read_length(word: u32) -> (u8, Size) {
  [first, second, third, _] = word.le_bytes()
  if first.is_digit() and second.is_digit() and third == ' ' {
    return ((first - '0') * 10 + (second - '0'), 3)
  }

  if first.is_digit() and second == ' ' { (first - '0', 2) } else { (u8.max_value(), 0) }
}

inline fn range_at(first: Address, length: u8) -> Range? {
  range = Range.around(first, try PrefixLength.of(length))
  if range.first == first { range } else { none }
}
