// Reads the file of groups that `diff --only` compares.
must not panic

import ./layout
import ./notation
import ./problems { BadLine, Problem }
import ./ranges { Range }
import ./table_format

// Returns a range for each line that names any multicast groups. A single group is a /32.
pub fn parse_groups(text: [u8]) -> List<Range> {
  spec lines = layout.lines_of(text)
  claim if succeeds { is_group_file(text, result) and are_multicast(result) }
  claim if fails bad {
    lines.find_where(line => not is_good_line(line)) == bad.number - 1
  }

  claim never panics
  claim terminates

  without_mark = text.strip_prefix(layout.byte_order_mark) else text
  var found = List<Range>()
  for index, line in without_mark.split('\n').list() {
    invariant has_ranges(lines[..index], found) and are_multicast(found)

    range = parse_line(line) catch problem { fail BadLine { number: index + 1, problem } }
    found.push(range else continue)
  }

  found
}

// Every line is good, and these are their ranges, in order.
pub spec fn is_group_file(text: [u8], found: [Range]) -> Bool {
  has_ranges(layout.lines_of(text), found)
}

spec fn has_ranges(lines: [[u8]], found: [Range]) -> Bool {
  (every line in lines { is_good_line(line) }) and found == lines.flat_map(line => ranges_on(line))
}

pub spec fn are_multicast(found: [Range]) -> Bool {
  every range in found { table_format.is_allowed_range(range) }
}

// A line has any one address, or a range that a table would allow, or just space and a comment.
spec fn is_good_line(line: [u8]) -> Bool {
  content = layout.uncommented(line)
  layout.is_one_line(line)
    and (content.is_empty() or notation.address_in(content) is not none or ranges_on(line).size > 0)
}

spec fn ranges_on(line: [u8]) -> [Range] {
  content = layout.uncommented(line)
  if notation.address_in(content) is some(group) {
    return if 224 <= group >> 24 <= 239 { [Range { first: group, length: 32 }] } else { [] }
  }

  range = notation.range_in(content) else return []
  if table_format.is_allowed_range(range) { [range] } else { [] }
}

fn parse_line(line: [u8]) -> Range? {
  claim succeeds == is_good_line(line)
  claim if succeeds {
    ranges_on(line) == if result is some(range) { [range] } else { [] }
  }

  content = try layout.content_of(line)
  if content.words().count() != 1 { fail Problem.bad_selection }
  if content.has('/') {
    range = notation.parse_range(content)

    // These two save the prover a long search.
    prove notation.address_in(content) is none
    prove range.is_multicast() == table_format.is_allowed_range(range)
    if not range.is_multicast() { fail Problem.not_multicast }
    return range
  }

  group = notation.parse_group(content) catch _ { fail Problem.bad_selection }
  if ranges.multicast.contains(group) { Range { first: group, length: 32 } } else { none }
}
