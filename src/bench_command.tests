import server/scenarios { CommandResult, run_command }
import ./command_helpers { with_tool, without_times }
import ./fixtures { campus, preferred_video, shared_video, table_text }

test "bench reports agreement, and a time for each way" with scenarios {
  stdout = """
    candidates:  0
    groups:      1,000
    with an RP:  0
    The trie and the scan agree on every group.
    """
  with_tool(() => {
    outcome = run_command("bench empty --groups 1000")
    expect without_times(outcome) == CommandResult { stdout }
    lines = outcome.stdout.lines()
    expect lines[6].starts_with("scan") and lines[7].starts_with("trie")
  })
}

test "a table, a seed and a count keep their groups" with scenarios {
  (count, served) = each((4096, "3,510"), (4097, "3,511"), (4100, "3,514"), (8193, "6,994"))
  with_tool(() => {
    scenarios.write_file("campus", campus)
    expect run_command("bench campus --groups {count}").stdout.contains("with an RP:  {served}\n")
  })
}

test "bench counts a repeated entry once" with scenarios {
  with_tool(() => {
    scenarios.write_file("twice", "{table_text}\n{table_text}")
    expect run_command("bench twice --groups 100").stdout.starts_with("candidates:  3\n")
  })
}

test "bench leaves out standbys, and counts an entry that's written both ways once" with scenarios {
  with_tool(() => {
    scenarios.write_file("marked", "{shared_video}232.0.0.0/8 10.0.5.1\n{preferred_video}")
    scenarios.write_file(
      "bare",
      "239.0.0.0/8 10.0.1.1\n239.1.0.0/16 10.0.2.1\n232.0.0.0/8 10.0.5.1",
    )
    [marked, bare] = ["marked", "bare"].map(name => {
      without_times(run_command("bench {name} --groups 1000"))
    }) else panic("there are two tables")

    expect marked.exit_code == 0
      and marked.stdout.starts_with("candidates:  3\n")
      and marked == bare
  })
}

test "bench needs at least one group" with scenarios {
  with_tool(() => {
    outcome = run_command("bench rps --groups {each("0", "-1", "4294967296", "many")}")
    expect outcome.exit_code == 2 and outcome.stdout == "" and outcome.stderr.contains("--groups")
  })
}
