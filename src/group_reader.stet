// Reads the file of groups that `diff --only` compares.
must not panic

import ./notation { BadLine, Problem }
import ./ranges { Range }

// Returns a range for each line that names any multicast groups. A single group is a /32.
pub fn parse_groups(text: [u8]) -> List<Range> {
  without_mark = text.strip_prefix(notation.byte_order_mark) else text
  var found = List<Range>()
  for index, line in without_mark.split('\n').list() {
    range = parse_line(line) catch problem { fail BadLine { number: index + 1, problem } }
    found.push(range else continue)
  }

  found
}

fn parse_line(line: [u8]) -> Range? {
  content = try notation.content_of(line)
  if content.words().count() != 1 { fail Problem.bad_selection }
  if content.has('/') {
    range = notation.parse_range(content)
    if not range.is_multicast() { fail Problem.not_multicast }
    return range
  }

  group = notation.parse_group(content) catch _ { fail Problem.bad_selection }
  if ranges.multicast.contains(group) { Range { first: group, length: 32 } } else { none }
}
