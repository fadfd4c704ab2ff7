// Why a line that the shortcut accepts has the entry that the plain parser would find.
part of table_reader

import ../table_format

spec fn length_in(text: [u8], at: Int) -> (u8, Size) {
  read_length(if 0 <= at and at + 4 <= text.size { text.load_le32(at) } else { 0 })
}

// The line's prefix length has been read, and what follows it is in the RP's row.
spec fn Shortcut.has_rest(self, line: Int, text: [u8], start: Int) -> Bool {
  require 0 <= line < capacity

  length_at = start + @range_rows.widths[line] + 1
  (length, width) = length_in(text, length_at)
  @lengths[line] == length
    and length_at + width <= text.size
    and @rp_rows.has_copy(line, text, length_at + width)
}

proof fn length_is_spelled(text: [u8], at: Int) {
  spec (length, width) = (length_in(text, at).0, length_in(text, at).1)

  require length <= 32

  claim 0 <= at and 2 <= width and at + width <= text.size and text[at + width - 1] == ' '
  claim text[at..at + width - 1].parse_digits(10) == Int(length)
}

proof fn usual_line_has_entry(
  text: [u8],
  start: Int,
  length_at: Int,
  rp_end: Int,
  end: Int,
  candidate: Candidate,
) {
  spec (length, width) = (length_in(text, length_at).0, length_in(text, length_at).1)
  spec rp_at = length_at + width

  require is_line(text, start, end), length == candidate.range.length, 0 <= rp_at <= text.size
  require starts_with_address(text[start..], candidate.range.first, length_at - 1 - start, '/')
  require starts_with_address(text[rp_at..], candidate.rp, rp_end - rp_at, '\n')
  require table_format.is_allowed(candidate)

  claim table_format.is_entry(text[start..end - 1], candidate)

  length_is_spelled(text, length_at)
  digits = text[length_at..rp_at - 1]
  table_format.entry_reads_back(candidate, digits, is_preferred: false)
  prove text[start..rp_end] == text[start..length_at - 1] + "/" + digits + " " + text[rp_at..rp_end]
}
