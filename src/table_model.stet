// The slow, plain model that table_reader.stet is proved to agree with. No command runs it.
must not panic

import ./layout
import ./rp_table { Table }
import ./table_format

pub fn parse_slowly(text: [u8]) -> Table {
  spec lines = layout.lines_of(text)
  claim if succeeds { table_format.is_table(text, result) }
  claim if fails bad {
    lines.find_where(line => not table_format.is_good_line(line)) == bad.number - 1
  }

  claim never panics
  claim terminates

  without_mark = text.strip_prefix(layout.byte_order_mark) else text
  var table = Table.new()
  for index, line in without_mark.split('\n').list() {
    invariant table_format.has_entries(lines[..index], table)

    table_format.add_line(edit table, line, index + 1)
  }

  table
}
