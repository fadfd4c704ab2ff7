// Reads a table for every command. It takes a shortcut for each line that's only a range, a space
// and an RP, and leaves the others to table_format.stet.
must not panic

part proofs/table_reader

import ./batch { capacity }
import ./election { Candidate }
import ./layout
import ./lines { Lines, Rows, is_line, copy_is_faithful, line_is_next_part, starts_with_address }
import ./ranges { Address, PrefixLength, Range }
import ./rp_table { Table }
import ./table_format
import ./table_model

// One bad line refuses the whole table. A router that skipped it would disagree with the others.
pub fn parse_table(text: [u8]) -> Table {
  claim same as table_model.parse_slowly
  claim succeeds == every line in layout.lines_of(text) { table_format.is_good_line(line) }
  claim if succeeds {
    table_format.is_table(text, result) and table_format.are_allowed(result.entries)
  }

  claim never panics
  claim terminates

  body = text.strip_prefix(layout.byte_order_mark) else text
  var table = Table.new(), lines = Lines.new(), lines_before = 0
  var shortcut = Shortcut {}
  spec all = layout.lines_of(text)
  prove all == body.parts('\n')
  while lines.advance(body) {
    invariant 0 <= lines_before <= lines.end() <= body.size and lines_before < all.size
    invariant body[lines.end()..].parts('\n') == all[lines_before..]
    invariant table == table_model.parse_slowly.after(lines_before).table
    invariant table_format.has_entries(all[..lines_before], table)

    shortcut.read(body, lines)
    for line in 0..lines.count {
      spec number = lines_before + line

      invariant number <= lines.start(line) <= body.size and number < all.size
      invariant body[lines.start(line)..].parts('\n') == all[number..]
      invariant table == table_model.parse_slowly.after(number).table
      invariant table_format.has_entries(all[..number], table)

      proof line_is_next_part(body, lines.start(line), lines.start(line + 1), all, number)
      if shortcut.entry(line) is some(candidate) {
        prove table_format.is_entry(all[number], candidate)
        table.add(candidate)
      } else {
        table_format.add_line(edit table, lines.get(body, line), lines_before + line + 1)
      }
    }

    lines_before += lines.count
  }

  proof parts_one(body[lines.start(0)..], '\n')
  prove all.size == lines_before + 1 and all[lines_before] == body[lines.start(0)..]
  table_format.add_line(edit table, body[lines.start(0)..], lines_before + 1)
  table
}

// What the vector parser made of each part of a batch of lines.
type Shortcut {
  range_rows: Rows = Rows {},
  firsts: [Address; capacity] = [0; capacity],
  lengths: [u8; capacity] = [0; capacity],
  rp_rows: Rows = Rows {},
  rps: [Address; capacity] = [0; capacity],
}

inline fn Shortcut.read(edit self, text: [u8], lines: Lines) {
  proved require lines.are_in(text)
  claim every line in 0..lines.count {
    if @entry(line) is some(candidate) { table_format.is_entry(lines.get(text, line), candidate) }
  }

  for line in 0..lines.count {
    invariant every n in 0..line { @range_rows.has_copy(n, text, lines.start(n)) }

    @range_rows.set(line, text, lines.start(line))
  }

  @range_rows.parse(lines.count, '/', edit @firsts)
  prove every n in 0..lines.count {
    @range_rows.widths[n] == 0
      or starts_with_address(text[lines.start(n)..], @firsts[n], @range_rows.widths[n], '/')
  }

  for line in 0..lines.count {
    invariant every n in 0..line { @has_rest(n, text, lines.start(n)) }

    length_at = lines.start(line) + @range_rows.widths[line] + 1
    (length, width) = read_length(text.le32(length_at) else 0)
    @lengths[line] = length
    @rp_rows.set(line, text, length_at + width)
  }

  spec unparsed = self
  @rp_rows.parse(lines.count, '\n', edit @rps)
  prove every n in 0..lines.count {
    if @entry(n) is some(candidate) { table_format.is_entry(lines.get(text, n), candidate) }
  } by {
    if @entry(n) is some(candidate) {
      length_at = lines.start(n) + @range_rows.widths[n] + 1
      rp_at = length_at + length_in(text, length_at).1
      copy_is_faithful(unparsed.rp_rows, n, text, rp_at, @rps[n], @rp_rows.widths[n], '\n')
      usual_line_has_entry(
        text,
        lines.start(n),
        length_at,
        rp_at + @rp_rows.widths[n],
        lines.start(n + 1),
        candidate,
      )
    }
  }
}

// Returns a line's entry, or none if the line is left to the plain parser.
inline fn Shortcut.entry(self, line: Size) -> Candidate? {
  require line < capacity

  if @range_rows.widths[line] == 0 or @rp_rows.widths[line] == 0 { return none }
  candidate = Candidate { range: try range_at(@firsts[line], @lengths[line]), rp: @rps[line] }
  if table_format.why_impossible(candidate) is none { candidate } else { none }
}

// If the word's bytes start with one or two digits and a space, this returns the number, and the
// width with the space. Otherwise it returns a number that's too large for a prefix length.
inline fn read_length(word: u32) -> (u8, Size) {
  [first, second, third, _] = word.le_bytes()
  if first.is_digit() and second.is_digit() and third == ' ' {
    return ((first - '0') * 10 + (second - '0'), 3)
  }

  if first.is_digit() and second == ' ' { (first - '0', 2) } else { (u8.max_value(), 0) }
}

inline fn range_at(first: Address, length: u8) -> Range? {
  range = Range.around(first, try PrefixLength.of(length))
  if range.first == first { range } else { none }
}
