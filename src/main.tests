// These tests run the real main on a simulated machine.
import server/scenarios { CommandResult, becomes_true, run_command, start_command }

const table_text = """
  239.0.0.0/8  10.0.0.9
  239.1.0.0/16 10.0.0.2
  239.1.0.0/16 10.0.0.1
  """

fn with_tool(scene: fn()) {
  bad_text = "239.0.0.0/8 10.0.0.1\n239.1.0.0/8 10.0.0.2"
  scenarios.run(
    main,
    autostart: false,
    files: [("rps", table_text), ("empty", ""), ("bad", bad_text)],
    scene,
  )
}

fn refusal(message: Str) -> CommandResult {
  CommandResult { exit_code: 2, stderr: "rp-lookup: {message}\n" }
}

test "lookup answers for its operands, or else for standard input" with scenarios {
  lookup = each("lookup", "lookup --scan")
  answers = CommandResult {
    stdout: """
      239.1.2.3 10.0.0.1 239.1.0.0/16
      239.2.0.0 10.0.0.9 239.0.0.0/8
      225.0.0.1 none

      """,
  }

  with_tool(() => {
    expect run_command("{lookup} rps 239.1.2.3 239.2.0.0 225.0.0.1", input: "ignored") == answers
    expect run_command("{lookup} rps", input: "239.1.2.3\n\n# a note\n 239.2.0.0\r\n225.0.0.1")
      == answers
    expect run_command("{lookup} rps", input: "") == CommandResult {}
    expect run_command("{lookup} empty 239.1.2.3") == CommandResult { stdout: "239.1.2.3 none\n" }
  })
}

test "a table that's bad or missing gives no answers" with scenarios {
  with_tool(() => {
    expect run_command("lookup bad 239.1.2.3")
      == refusal("line 2 of the table: the range's address has bits set after its prefix")
    expect run_command("lookup gone 239.1.2.3") == refusal("\"gone\": no such file or folder")
  })
}

test "a comment doesn't swallow the lines after it when they end with a lone CR" with scenarios {
  advice = "expected LF or CR LF at the end of each line, but found a lone CR"
  with_tool(() => {
    scenarios.write_file("lone_cr", "# RPs\r239.0.0.0/8 10.0.0.9\r")
    expect run_command("lookup lone_cr 239.1.2.3") == refusal("line 1 of the table: {advice}")
    expect run_command("lookup rps", input: "225.0.0.1\n# video\r239.1.2.3\r")
      == CommandResult { ..refusal("line 2 of the input: {advice}"), stdout: "225.0.0.1 none\n" }
  })
}

test "lookup stops at a bad group" with scenarios {
  advice = "expected a group's IPv4 address, such as 239.1.2.3"
  stdout = "225.0.0.1 none\n"
  with_tool(() => {
    expect run_command("lookup rps 225.0.0.1 239.1 239.1.2.3")
      == CommandResult { ..refusal("\"239.1\": {advice}"), stdout }
    expect run_command("lookup rps", input: "225.0.0.1\n\nff05::2\n239.1.2.3\n")
      == CommandResult { ..refusal("line 3 of the input: {advice}"), stdout }
  })
}

test "lookup answers each line as it arrives, and doesn't wait after a bad one" with scenarios {
  with_tool(() => {
    tool = start_command("lookup rps")
    tool.type_text("225.0.0.1\n225.0")
    expect becomes_true(1s, () => tool.stdout() == "225.0.0.1 none\n")
    tool.type_text(".0.2\n")
    expect becomes_true(1s, () => tool.stdout() == "225.0.0.1 none\n225.0.0.2 none\n")
    tool.type_text("oops\n")
    expect tool.wait_for_exit(1s) == 2
  })
}

test "bench reports agreement, and a time for each way" with scenarios {
  with_tool(() => {
    outcome = run_command("bench empty --groups 1000")
    expect outcome.exit_code == 0 and outcome.stderr == ""
    (summary, some(times)) = outcome.stdout.cut_text("\n\n") else panic("a blank line parts them")
    expect summary == """
      candidates:  0
      groups:      1,000
      with an RP:  0
      The trie and the scan agree on every group.
      """
    expect times.lines()[1].starts_with("scan") and times.lines()[2].starts_with("trie")
  })
}

test "bench needs at least one group" with scenarios {
  with_tool(() => {
    outcome = run_command("bench rps --groups {each("0", "-1", "4294967296", "many")}")
    expect outcome.exit_code == 2 and outcome.stdout == "" and outcome.stderr.contains("--groups")
  })
}
