// What the commands have in common. Each one's own tests are beside its module.
import server/scenarios { CommandResult, run_command }
import ./command_helpers { refusal, with_tool, without_times }
import ./fixtures {
  bad_group, line_break, lone_cr, not_multicast, not_unicast, stray_bits, table_text,
}
import ./problems { Problem }

test "every command refuses a table with an entry that no router could use" with scenarios {
  command = each("lookup t 239.1.2.3", "lookup t", "lookup t --scan", "bench t --groups 1000")
  (text, number, message) = each(
    ("239.0.0.0/8 10.0.1.1\n239.1.0.0/16 255.255.0.0\n", 2, not_unicast),
    ("239.0.0.0/8   10.0.1.1\r\n139.1.0.0/16  10.0.2.1  # video\r\n", 2, not_multicast),
    ("239.0.0.0/8 10.0.1.1\n224.0.0.0/3 10.0.0.1\n", 2, not_multicast),
    ("10.0.2.1/32 239.1.0.0\n", 1, not_multicast),
    // The last entry could never win.
    ("239.1.2.3/32 10.0.0.1\n239.1.2.2/32 10.0.0.1\n239.1.2.2/31 0.255.255.255", 3, not_unicast),
    ("10.1.0.0/8 0.0.0.0\n", 1, stray_bits),
  )

  with_tool(() => {
    scenarios.write_file("t", text)
    expect run_command(command, input: "239.1.2.3\n")
      == refusal("line {number} of the table: {message}")
  })
}

test "a comment doesn't hide a line behind any other line break" with scenarios {
  other = each("\u{b}", "\u{c}", "\u{85}", "\u{2028}", "\u{2029}")
  with_tool(() => {
    scenarios.write_file(
      "t",
      "239.0.0.0/8 10.0.1.1\n# new{other}239.9.0.0/16 10.0.5.1\n239.8.0.0/16\n",
    )
    scenarios.write_file("live", "239.1.2.3\n# paging{other}239.255.0.9\n")
    expect run_command("lookup t 239.9.0.1") == refusal("line 2 of the table: {line_break}")
    expect run_command("bench t") == refusal("line 2 of the table: {line_break}")
    expect run_command("diff rps t") == refusal("line 2 of the new table: {line_break}")
    expect run_command("diff rps rps --only live") == refusal("line 2 of the groups: {line_break}")
    expect run_command(
      "lookup rps",
      input: "225.0.0.1\n239.1.2 # video{other}239.255.0.9\n239.1.2.4\n",
    )
      == CommandResult {
        ..refusal("line 2 of the input: {line_break}"),
        stdout: "225.0.0.1 none\n",
      }
  })
}

test "a lone CR is reported ahead of another line break" with scenarios {
  with_tool(() => {
    scenarios.write_file("t", "239.0.0.0/8 10.0.1.1\n# new\u{2028}video\r239.1.0.0/16 10.0.2.1\n")
    expect run_command("bench t") == refusal("line 2 of the table: {lone_cr}")
  })
}

test "a line of groups can't have the mark" with scenarios {
  line = each("239.1.2.3 preferred\n", "239.1.0.0/16 preferred\n")
  with_tool(() => {
    scenarios.write_file("live", line)
    expect run_command("lookup rps", input: line)
      == refusal("line 1 of the input: {Problem.bad_group.message}")
    expect run_command("diff rps rps --only live")
      == refusal("line 1 of the groups: {Problem.bad_selection.message}")
  })
}

test "repeating entries changes nothing that a command prints, but for its times" (picks: List<u8>)
    with scenarios {
  // Some share a range, and some an RP. The last is the first again, written in another way.
  entries = table_text.lines() + ["239.1.2.0/30 10.0.0.9", "239.0.0.0/08 10.0.0.9 # again"]
  chosen = picks.first_items(20).map(pick => pick % entries.size)
  var firsts = List<Int>()
  for pick in chosen { firsts.push_unique(pick % (entries.size - 1)) }

  command = each("bench --groups 100", "lookup", "lookup --scan")
  with_tool(() => {
    [once, repeated] = [firsts, chosen].map(positions => {
      scenarios.write_file("drawn", positions.map(at => entries[at]).join("\n"))
      without_times(run_command("{command} drawn", input: "239.1.2.3\n239.1.2.4\n239.2.0.0\n"))
    }) else panic("there are two tables")

    expect once.exit_code == 0 and repeated == once
  })
}

test "any other option may be repeated, and its last value counts" with scenarios {
  with_tool(() => {
    expect run_command("lookup rps 225.0.0.1 --scan --scan")
      == CommandResult { stdout: "225.0.0.1 none\n" }
    expect run_command("diff empty empty --list --list")
      == CommandResult { stdout: "moved 0 of 268435456, lost 0, gained 0\n" }
    expect without_times(run_command("bench rps --groups 5 --seed 2 --groups 300 --seed 3"))
      == without_times(run_command("bench rps --groups 300 --seed 3"))
  })
}

test "a command's help says what each of its options does" with scenarios {
  (command, explanation) = each(
    ("lookup", "use the linear scan in place of the trie"),
    ("bench", "how many groups to look up"),
    ("bench", "the same seed and table give the same groups"),
    ("diff", "compare just the groups and ranges in FILE"),
    ("diff", "print a line for each group that moves"),
  )

  with_tool(() => {
    outcome = run_command("{command} --help")
    expect outcome.exit_code == 0 and outcome.stdout.contains(explanation)
  })
}
