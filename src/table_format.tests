import ./helpers { made_allowed }
import ./notation { address_text, range_text }
import ./table_reader { parse_table }

fn problem_with(entry: Str) -> Problem? {
  _ = parse_table(entry) catch bad { return bad.problem }
  none
}

test "a table can have comments, blank lines, tabs and CR LF" {
  table = parse_table("# RPs\r\n\r\n 239.1.0.0/16\t10.0.0.1  # site A\r\n224.0.0.0/4 10.0.0.2")
  expect table.entries == [
    Candidate { range: Range { first: 0xef01_0000, length: 16 }, rp: 0x0a00_0001 },
    Candidate { range: Range { first: 0xe000_0000, length: 4 }, rp: 0x0a00_0002 },
  ]
}

test "a CR is only allowed in the space around a line" {
  entry = "239.0.0.0/8 10.0.0.1"
  expect parse_table("# RPs\r\r\n\r{entry} # site A\r") == parse_table(entry)
  expect problem_with(each("#\r{entry}", "{entry} #\r{entry}", entry.replace(" ", "\r")))
    == :lone_cr
}

test "any other line break in a comment is the line's first fault, but for a lone CR" {
  other = each("\u{b}", "\u{c}", "\u{85}", "\u{2028}", "\u{2029}")
  start = each("", "239.0.0.0/8 10.0.0.1 ", "oops", "10.0.0.0/8 0.0.0.0 7")
  comment = each("#{other}", "# a{other}b", "# a # b{other} \r\n", "#{other}# a")
  expect problem_with("{start}{comment}") == :other_break
  expect problem_with("{start}#{each("{other}\ra", "\r{other}a")}") == :lone_cr
}

test "a comment may have any other bytes, even part of a line break" {
  others: List<List<u8>> = [
    [0x00, 0x09, 0x0e, 0x1c, 0x1e, 0xff],
    [0x85],
    [0xc3, 0x85],
    [0xc2, 0x84, 0xc2, 0x86, 0xc2],
    [0x80, 0xa8, 0xe2, 0x80],
    [0xe2, 0x80, 0xa7, 0xe2, 0x80, 0xaa, 0xe2, 0x81, 0xa8],
  ]

  entry = "239.0.0.0/8 10.0.0.1"
  for other in others {
    expect parse_table(concat(["{entry} #", other])) == parse_table(entry)
  }
}

test "outside a comment, a form feed is space, and the other line breaks are text" {
  expect parse_table("\u{c}239.0.0.0/8\u{c}10.0.0.1\u{c}# a note")
    == parse_table("239.0.0.0/8 10.0.0.1")
  other = each("\u{b}", "\u{85}", "\u{2028}", "\u{2029}")
  expect problem_with("239.0.0.0/8 10.0.0.1{other}# a note") == :bad_rp
}

test "a table can start with a byte-order mark" {
  expect parse_table("\u{feff}239.0.0.0/8 10.0.0.1") == parse_table("239.0.0.0/8 10.0.0.1")
}

test "a table can be empty" {
  expect parse_table(each("", "\n", "# nothing yet")) == Table.new()
}

test "a table reads back as it was written" (drawn: List<(Candidate, Bool)>) {
  var table = Table.new(), text = ""
  for (candidate, is_preferred) in drawn {
    entry = made_allowed(candidate)
    mark = if is_preferred { " preferred" } else { "" }
    table.add(entry, is_preferred)
    text.add("{range_text(entry.range)} {address_text(entry.rp)}{mark}\n")
  }

  expect parse_table(text) == table
}

test "a mark is set off by space, and comes before any comment" {
  entry = "239.0.0.0/8 10.0.0.1"
  marked = parse_table("{entry}{each(" ", "\t", "  ")}preferred{each("", " \r\n", "# new")}")
  expect marked.preferred == parse_table(entry).entries and marked.entries == marked.preferred
  expect parse_table("{entry} # preferred").preferred.is_empty()
}

test "each kind of bad entry is refused" {
  expect problem_with("239.0.0.0/8") == :bad_entry
  expect problem_with("239.0.0.0/8 10.0.0.1 7") == :bad_mark
  expect problem_with("239.0.0.0 10.0.0.1") == :bad_range
  expect problem_with("239.0.0/8 10.0.0.1") == :bad_range
  expect problem_with("ff05::/16 10.0.0.1") == :bad_range
  expect problem_with("239.0.0.0/ 10.0.0.1") == :bad_length
  expect problem_with("239.0.0.0/33 10.0.0.1") == :bad_length
  expect problem_with("239.0.0.0/-8 10.0.0.1") == :bad_length
  expect problem_with("239.0.0.0/264 10.0.0.1") == :bad_length
  expect problem_with("239.0.0.0/99999999999999999999 10.0.0.1") == :bad_length
  expect problem_with("239.1.0.0/15 10.0.0.1") == :stray_bits
  expect problem_with("224.0.0.0/0 10.0.0.1") == :stray_bits
  expect problem_with("239.0.0.0/8 10.0.0.256") == :bad_rp
  expect problem_with("239.0.0.0/8 10.0.0.010") == :bad_rp
  expect problem_with("239.0.0.0/8 ::ffff:10.0.0.1") == :bad_rp
}

test "any other third word, or any fourth, is malformed" {
  rest =
    each("Preferred", "PREFERRED", "prefer", "preferred,", "preferred preferred", "7 preferred")
  expect problem_with("239.0.0.0/8 10.0.0.1 {rest}") == :bad_mark
}

test "a marked line's range and RP are checked like any other's" {
  expect problem_with("preferred") == :bad_entry
  expect problem_with("preferred 239.0.0.0/8 10.0.0.1") == :bad_mark
  expect problem_with("239.0.0.0/8 preferred 10.0.0.1") == :bad_mark
  expect problem_with("239.0.0.0/8 preferred") == :bad_rp
  expect problem_with("239.0.0.0/8 10.0.0.1preferred") == :bad_rp
  expect problem_with("239.0.0.0/8 10.0.0.1\rpreferred") == :lone_cr
  expect problem_with("239.1.0.0/8 10.0.0.1 preferred") == :stray_bits
  expect problem_with("139.0.0.0/8 10.0.0.1 preferred") == :not_multicast
  expect problem_with("239.0.0.0/8 127.0.0.1 preferred") == :not_unicast
}

test "a range has to be wholly inside 224.0.0.0/4" {
  inside = each("224.0.0.0/4", "224.0.0.0/32", "232.0.0.0/5", "239.255.255.255/32")
  expect problem_with("{inside} 10.0.0.1") is none
  outside = each("223.255.255.255/32", "240.0.0.0/32", "240.0.0.0/4", "224.0.0.0/3", "0.0.0.0/0")
  expect problem_with("{outside} 10.0.0.1") == :not_multicast
}

test "an RP has to be unicast" {
  unicast = each("1.0.0.0", "126.255.255.255", "128.0.0.0", "223.255.255.255")
  expect problem_with("239.0.0.0/8 {unicast}") is none
  other = each(
    "0.0.0.0",
    "0.255.255.255",
    "127.0.0.0",
    "127.255.255.255",
    "224.0.0.0",
    "240.0.0.0",
    "255.255.255.255",
  )

  expect problem_with("239.0.0.0/8 {other}") == :not_unicast
}

test "a malformed entry is reported ahead of an impossible range, and that ahead of its RP" {
  expect problem_with("10.0.0.0/8\r0.0.0.0") == :lone_cr
  expect problem_with("10.0.0.0/8 0.0.0.0 7") == :bad_mark
  expect problem_with("10.0.0.0 0.0.0.0") == :bad_range
  expect problem_with("10.0.0.0/33 0.0.0.0") == :bad_length
  expect problem_with("10.1.0.0/8 0.0.0.0") == :stray_bits
  expect problem_with("10.0.0.0/8 10.0.0.256") == :bad_rp
  expect problem_with("10.0.0.0/8 0.0.0.0") == :not_multicast
}

test "a line's number counts comments and blank lines" {
  expect parse_table("# RPs\n\n239.0.0.0/8 10.0.0.1\noops\n") fails BadLine { number: 4, .. }
}
