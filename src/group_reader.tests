import ./table_model

fn problem_with(line: Str) -> Problem? {
  _ = parse_groups(line) catch bad { return bad.problem }
  none
}

test "groups and ranges are laid out as in a table" {
  expect parse_groups("\u{feff}239.1.2.3\r\n\r\n# video\n\t239.1.0.0/016  # all\r\n224.0.0.0/4")
    == [
      Range { first: 0xef01_0203, length: 32 },
      Range { first: 0xef01_0000, length: 16 },
      Range { first: 0xe000_0000, length: 4 },
    ]

  expect parse_groups(each("", "\n", "\u{feff}", "# nothing yet")).is_empty()
}

test "a single group is skipped if it isn't multicast" {
  expect parse_groups("223.255.255.255\n224.0.0.0\n239.255.255.255\n240.0.0.0\n0.0.0.0")
      .map(range => range.first)
    == [0xe000_0000, 0xefff_ffff]
}

test "a range is refused just as it would be in a table" {
  range = each(
    "10.0.0.1/32",
    "240.0.0.0/32",
    "224.0.0.0/3",
    "239.1.0.0/8",
    "10.1.0.0/8",
    "239.0.0.0/33",
    "239.0.0.0/",
    "239.0.0/8",
    "ff05::/16",
  )

  problem = problem_with(range) else panic("it should have failed")
  expect table_model.parse_slowly("{range} 10.0.0.1") fails BadLine { number: 1, problem }
}

test "a line has just one group or range" {
  line =
    each("oops", "239.1.2", "239.1.2.03", "ff05::2", "239.1.2.3 239.1.2.4", "239.0.0.0/8 1.1.1.1")
  expect problem_with(line) == :bad_selection
  expect problem_with(each("239.1.2.3\r239.1.2.4", "# video\r239.1.2.3")) == :lone_cr
}

test "the first bad line has its number, counting comments and blank lines" {
  expect parse_groups("# groups\n\n10.0.0.1\noops\n10.0.0.0/8\n") fails BadLine { number: 4, .. }
}
