import server/scenarios { CommandResult, becomes_true, run_command, start_command }
import ./command_helpers { refusal, with_tool }
import ./fixtures { bad_group, lone_cr, not_unicast, only_preferred, preferred_video, stray_bits }

// Looks up the group that starts each line of `stdout`, in every way that the command can.
fn expect_answers(text: Str, stdout: Str) {
  groups = stdout.lines().map(line => line.cut(' ').0)
  lookup = each("lookup t", "lookup t --scan")
  with_tool(() => {
    scenarios.write_file("t", text)
    expect run_command("{lookup} {groups.join(" ")}") == CommandResult { stdout }
    expect run_command(lookup, input: groups.join("\n")) == CommandResult { stdout }
    expect run_command(lookup, input: groups.join("\n") + "\n") == CommandResult { stdout }
  })
}

// Answers

test "lookup answers for its operands, or else for standard input" with scenarios {
  lookup = each("lookup", "lookup --scan")
  answers = CommandResult {
    stdout: """
      239.1.2.3 10.0.0.1 239.1.0.0/16
      239.2.0.0 10.0.0.9 239.0.0.0/8
      225.0.0.1 none

      """,
  }

  with_tool(() => {
    expect run_command("{lookup} rps 239.1.2.3 239.2.0.0 225.0.0.1", input: "ignored") == answers
    expect run_command("{lookup} rps", input: "239.1.2.3\n\n# a note\n 239.2.0.0\r\n225.0.0.1")
      == answers
    expect run_command("{lookup} rps", input: "") == CommandResult {}
    expect run_command("{lookup} empty 239.1.2.3") == CommandResult { stdout: "239.1.2.3 none\n" }
  })
}

test "entries at the limits are served, and a group that isn't multicast gets none" with scenarios {
  text = """
    224.0.0.0/4 1.0.0.0
    224.0.0.0/32 126.255.255.255
    239.255.255.254/31 128.0.0.0
    239.255.255.255/32 223.255.255.255
    """
  stdout = """
    223.255.255.255 none
    224.0.0.0 126.255.255.255 224.0.0.0/32
    224.0.0.1 1.0.0.0 224.0.0.0/4
    239.255.255.254 128.0.0.0 239.255.255.254/31
    239.255.255.255 223.255.255.255 239.255.255.255/32
    240.0.0.0 none
    10.0.0.1 none

    """
  expect_answers(text, stdout)
}

test "a tie in the hash goes to the highest address" with scenarios {
  text = """
    239.1.0.0/16 10.0.135.32
    239.1.0.0/16 10.0.151.172
    224.0.1.0/24 10.0.182.149
    224.0.1.0/24 10.0.89.232

    """
  expect_answers(text, """
    239.1.2.3 10.0.151.172 239.1.0.0/16
    224.0.1.39 10.0.182.149 224.0.1.0/24
    239.1.2.4 10.0.151.172 239.1.0.0/16
    239.1.2.5 10.0.135.32 239.1.0.0/16
    224.0.1.40 10.0.182.149 224.0.1.0/24

    """)
}

test "nine RPs share a range, whether it's written with /8 or /08" with scenarios {
  entries = List.filled_by(9, i => "239.0.0.0/{if i < 4 { "08" } else { "8" }} 10.0.1.{i + 1}")
  groups = List.filled_by(12, i => "239.5.0.{i}")
  input = "\u{feff}{groups[..6].join("\n")}\n\n# more\n{groups[6..].join("\n")}"
  stdout = """
    239.5.0.0 10.0.1.4 239.0.0.0/8
    239.5.0.1 10.0.1.5 239.0.0.0/8
    239.5.0.2 10.0.1.3 239.0.0.0/8
    239.5.0.3 10.0.1.3 239.0.0.0/8
    239.5.0.4 10.0.1.7 239.0.0.0/8
    239.5.0.5 10.0.1.6 239.0.0.0/8
    239.5.0.6 10.0.1.3 239.0.0.0/8
    239.5.0.7 10.0.1.8 239.0.0.0/8
    239.5.0.8 10.0.1.2 239.0.0.0/8
    239.5.0.9 10.0.1.9 239.0.0.0/8
    239.5.0.10 10.0.1.7 239.0.0.0/8
    239.5.0.11 10.0.1.5 239.0.0.0/8

    """
  with_tool(() => {
    scenarios.write_file("t", "\u{feff}{entries.join("\n")}")
    expect run_command("lookup t", input: input) == CommandResult { stdout }
  })
}

// Marks

test "a marked entry serves its range, whatever the hash says" with scenarios {
  expect_answers(preferred_video, """
    239.1.0.0 10.0.2.1 239.1.0.0/16
    239.1.0.1 10.0.2.1 239.1.0.0/16
    239.1.0.2 10.0.2.1 239.1.0.0/16
    239.1.2.0 10.0.2.1 239.1.0.0/16
    239.1.255.255 10.0.2.1 239.1.0.0/16
    239.2.0.0 10.0.1.1 239.0.0.0/8
    232.1.1.1 none

    """)
}

test "the hash shares a range among its marked entries" with scenarios {
  text = """
    239.0.0.0/8 10.0.1.1
    239.1.0.0/16 10.0.2.1
    239.1.0.0/16 10.0.2.2 preferred
    239.1.0.0/16 10.0.2.3 preferred

    """
  expect_answers(text, """
    239.1.2.0 10.0.2.3 239.1.0.0/16
    239.1.2.1 10.0.2.3 239.1.0.0/16
    239.1.2.2 10.0.2.2 239.1.0.0/16
    239.1.2.3 10.0.2.2 239.1.0.0/16
    239.1.2.4 10.0.2.2 239.1.0.0/16
    239.1.2.5 10.0.2.2 239.1.0.0/16
    239.1.2.6 10.0.2.3 239.1.0.0/16
    239.1.2.7 10.0.2.3 239.1.0.0/16

    """)
}

test "an entry is marked if any of its lines has the word outside a comment" with scenarios {
  lines = [
    "239.192.0.0/14 10.0.3.1 # preferred",
    "239.192.0.0/14 10.0.3.2",
    "239.1.0.0/16 10.0.2.2",
    "239.1.0.0/16 10.0.2.2\tpreferred# new router",
    "239.1.0.0/16 10.0.2.1",
    "239.1.0.0/16 10.0.2.2",
    "239.1.8.0/24 10.0.2.9  preferred",
  ]

  expect_answers(lines.join("\r\n"), """
    239.192.0.0 10.0.3.2 239.192.0.0/14
    239.192.0.1 10.0.3.1 239.192.0.0/14
    239.192.0.2 10.0.3.2 239.192.0.0/14
    239.192.0.3 10.0.3.2 239.192.0.0/14
    239.1.0.0 10.0.2.2 239.1.0.0/16
    239.1.0.1 10.0.2.2 239.1.0.0/16
    239.1.2.3 10.0.2.2 239.1.0.0/16
    239.1.8.1 10.0.2.9 239.1.8.0/24

    """)
}

test "a more specific range still wins over a marked entry" with scenarios {
  expect_answers(
    "{preferred_video}239.1.8.0/24 10.0.2.9",
    """
      239.1.7.255 10.0.2.1 239.1.0.0/16
      239.1.8.1 10.0.2.9 239.1.8.0/24
      239.1.9.0 10.0.2.1 239.1.0.0/16

      """,
  )
}

test "a narrower range takes just its own groups from a marked entry" with scenarios {
  text = """
    239.1.0.0/16 10.0.2.1 preferred
    239.1.0.0/16 10.0.2.2
    239.1.8.0/24 10.0.2.9

    """
  expect_answers(text, """
    239.1.7.255 10.0.2.1 239.1.0.0/16
    239.1.8.0 10.0.2.9 239.1.8.0/24
    239.1.8.255 10.0.2.9 239.1.8.0/24
    239.1.9.0 10.0.2.1 239.1.0.0/16

    """)
}

// Tables that are refused

test "a table that's bad or missing gives no answers" with scenarios {
  with_tool(() => {
    expect run_command("lookup bad 239.1.2.3") == refusal("line 2 of the table: {stray_bits}")
    expect run_command("lookup gone 239.1.2.3") == refusal("\"gone\": no such file or folder")
  })
}

test "the first bad line is named, whatever its kind" with scenarios {
  (impossible, malformed, message) = each(
    (131, 135, not_unicast),
    (135, 131, "expected a range and an RP, as in 239.1.0.0/16 10.0.0.1"),
  )

  var lines = List.filled_by(140, i => "239.{i + 1}.0.0/16 10.0.0.{i + 1}\n")
  lines[impossible - 1] = "239.{impossible}.0.0/16 127.0.0.1\n"
  lines[malformed - 1] = "239.{malformed}.0.0/16\n"
  with_tool(() => {
    scenarios.write_file("t", lines.join(""))
    expect run_command("lookup t 239.1.2.3") == refusal("line 131 of the table: {message}")
  })
}

test "a misspelled mark, or a marked entry that's impossible, refuses the table" with scenarios {
  (line, message) = each(
    ("239.0.0.0/8 10.0.1.1 prefered", only_preferred),
    ("239.1.0.0/16 10.0.2.2 Preferred", only_preferred),
    ("239.1.0.0/16 10.0.2.2 preferred now", only_preferred),
    ("239.2.0.0/16 127.0.0.1 preferred", not_unicast),
  )

  with_tool(() => {
    scenarios.write_file("t", "239.1.0.0/16 10.0.2.1 preferred\n{line}\n")
    expect run_command("lookup t 239.1.2.3") == refusal("line 2 of the table: {message}")
  })
}

// Bad groups, and input and output that come and go

test "lookup stops at a bad group" with scenarios {
  stdout = "225.0.0.1 none\n"
  with_tool(() => {
    expect run_command("lookup rps 225.0.0.1 239.1 239.1.2.3")
      == CommandResult { ..refusal("\"239.1\": {bad_group}"), stdout }
    expect run_command("lookup rps", input: "225.0.0.1\n\nff05::2\n239.1.2.3\n")
      == CommandResult { ..refusal("line 3 of the input: {bad_group}"), stdout }
  })
}

test "a group with a leading zero is refused" with scenarios {
  with_tool(() => {
    scenarios.write_file("t", "239.0.0.0/8 10.0.1.1\n")
    expect run_command("lookup t 239.1.2.3 239.01.2.4 239.1.2.5") == CommandResult {
      ..refusal("\"239.01.2.4\": {bad_group}"),
      stdout: "239.1.2.3 10.0.1.1 239.0.0.0/8\n",
    }
  })
}

test "lookup answers each line as it arrives, and doesn't wait after a bad one" with scenarios {
  with_tool(() => {
    tool = start_command("lookup rps")
    tool.type_text("225.0.0.1\n225.0")
    expect becomes_true(1s, () => tool.stdout() == "225.0.0.1 none\n")
    tool.type_text(".0.2\n")
    expect becomes_true(1s, () => tool.stdout() == "225.0.0.1 none\n225.0.0.2 none\n")
    tool.type_text("oops\n")
    expect tool.wait_for_exit(1s) == 2
  })
}

test "lookup ends quietly when its reader has gone" with scenarios {
  with_tool(() => {
    tool = start_command("lookup rps", has_piped_output: true)
    tool.close_output()
    tool.type_text("225.0.0.1\n")
    expect tool.wait_for_exit(1s) == 141 and tool.stderr() == ""
  })
}

// How lines end

test "a comment doesn't swallow the lines after it when they end with a lone CR" with scenarios {
  with_tool(() => {
    scenarios.write_file("lone_cr", "# RPs\r239.0.0.0/8 10.0.0.9\r")
    expect run_command("lookup lone_cr 239.1.2.3") == refusal("line 1 of the table: {lone_cr}")
    expect run_command("lookup rps", input: "225.0.0.1\n# video\r239.1.2.3\r")
      == CommandResult { ..refusal("line 2 of the input: {lone_cr}"), stdout: "225.0.0.1 none\n" }
  })
}

// All that Unicode counts as a line break, apart from LF and CR LF.
table OtherBreak      | text: Str {
  cr                  | "\r"
  vertical_tab        | "\u{b}"
  form_feed           | "\u{c}"
  next_line           | "\u{85}"
  line_separator      | "\u{2028}"
  paragraph_separator | "\u{2029}"
}

type LineEnd = lf | cr_lf | other(OtherBreak)

data Layout { has_content: Bool, has_comment: Bool, end: LineEnd }

// Writes a line for each layout. If it has content, that's made from its position.
fn laid_out(layouts: [Layout], content: fn(Int) -> Text) -> Text {
  var text = ""
  for at, layout in layouts {
    if layout.has_content { text.add(content(at)) }
    if layout.has_comment { text.add("# a note") }
    text.add(match layout.end {
      :lf => "\n"
      :cr_lf => "\r\n"
      :other(other) => other.text
    })
  }

  text
}

test "no entry or group is skipped, however lines end" (drawn: List<Layout>) with scenarios {
  layouts = drawn.first_items(20)
  entries = laid_out(layouts, n => "239.0.0.{n}/32 10.0.0.{n}")
  groups = laid_out(layouts, n => "239.0.0.{n}")

  // One of the two is laid out as drawn, and the other has nothing but its contents and LFs.
  plain = layouts.map(layout => Layout { ..layout, has_comment: false, end: :lf })
  (table, input) = each(
    (entries, laid_out(plain, n => "239.0.0.{n}")),
    (laid_out(plain, n => "239.0.0.{n}/32 10.0.0.{n}"), groups),
  )

  with_tool(() => {
    scenarios.write_file("drawn", table)
    outcome = run_command("lookup drawn", input: input)
    all = laid_out(plain, n => "239.0.0.{n} 10.0.0.{n} 239.0.0.{n}/32").lines()
    stdout = all.filter(line => not line.is_empty()).map(line => "{line}\n").join("")
    if outcome.exit_code == 2 {
      expect layouts.any(layout => layout.end is :other(_)) and stdout.starts_with(outcome.stdout)
    } else {
      expect outcome == CommandResult { stdout }
    }
  })
}
