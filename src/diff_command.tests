import server/scenarios { CommandResult, run_command }
import ./command_helpers { refusal, with_tool }
import ./fixtures {
  campus, not_multicast, not_unicast, preferred_video, shared_video, smaller_campus, stray_bits,
  with_paging, without_paging,
}

const nothing_moved = "moved 0 of 268435456, lost 0, gained 0\n"

// `only` is the text of the file of groups, if there is one.
data Diff { old_text: Text, new_text: Text, only: Text? = none, list: Bool = false }

fn Diff.run(self) -> CommandResult {
  var command = "diff old new", outcome = CommandResult {}
  if @only is not none { command.add(" --only live") }
  if @list { command.add(" --list") }
  with_tool(() => {
    scenarios.write_file("old", @old_text)
    scenarios.write_file("new", @new_text)
    if @only is some(text) { scenarios.write_file("live", text) }
    outcome = run_command(command)
  })

  outcome
}

fn moved(stdout: Str) -> CommandResult { CommandResult { exit_code: 1, stdout } }

// The report and the list

test "diff gives a line to the groups that share both answers" with scenarios {
  expect Diff { old_text: campus, new_text: smaller_campus }.run() == moved("""
    10.0.2.3 239.1.0.0/16 -> 10.0.2.1 239.1.0.0/16 groups 10811 first 239.1.0.0
    10.0.2.3 239.1.0.0/16 -> 10.0.2.2 239.1.0.0/16 groups 11053 first 239.1.0.3
    10.0.4.1 239.255.0.9/32 -> 10.0.1.1 239.0.0.0/8 groups 1 first 239.255.0.9
    moved 21865 of 268435456, lost 0, gained 0

    """)
}

test "diff counts the groups that lose or gain an RP, however scattered" with scenarios {
  old_text = "232.0.0.0/32 10.0.0.7\n235.0.0.0/23 10.0.0.2\n239.255.255.255/32 10.0.0.3\n"
  new_text = "224.0.0.0/17 10.0.0.1\n224.0.0.0/32 10.0.0.9\n235.0.0.128/25 10.0.0.2\n"
  expect Diff { old_text, new_text }.run() == moved("""
    none -> 10.0.0.9 224.0.0.0/32 groups 1 first 224.0.0.0
    none -> 10.0.0.1 224.0.0.0/17 groups 32767 first 224.0.0.1
    10.0.0.7 232.0.0.0/32 -> none groups 1 first 232.0.0.0
    10.0.0.2 235.0.0.0/23 -> none groups 384 first 235.0.0.0
    10.0.0.3 239.255.255.255/32 -> none groups 1 first 239.255.255.255
    moved 33154 of 268435456, lost 386, gained 32768

    """)
}

test "diff exits with 0 if every group keeps its RP" with scenarios {
  old_text = """
    239.1.0.0/16 10.0.2.1
    239.1.0.0/16 10.0.2.2
    239.0.0.0/8 10.0.1.1
    232.0.0.0/31 10.0.5.1
    232.0.0.0/32 10.0.5.2
    232.0.0.1/32 10.0.5.3

    """
  new_text = """
    # split, reordered and repeated
    232.0.0.1/32 10.0.5.3
    232.0.0.0/32 10.0.5.2
    232.0.0.0/31 10.0.9.9
    239.0.0.0/8 10.0.1.1
    239.7.0.0/16 10.0.1.1
    239.1.128.0/17 10.0.2.2
    239.1.128.0/17 10.0.2.1
    239.1.0.0/17 10.0.2.2
    239.1.0.0/17 10.0.2.1
    239.1.0.0/17 10.0.2.2

    """
  expect Diff { old_text, new_text }.run() == CommandResult { stdout: nothing_moved }
}

test "diff --list gives a line to each group that moves" with scenarios {
  stdout = """
    224.0.0.0 none -> 10.0.0.1 224.0.0.0/32
    239.255.255.254 none -> 10.0.0.2 239.255.255.254/31
    239.255.255.255 none -> 10.0.0.2 239.255.255.254/31
    moved 3 of 268435456, lost 0, gained 3

    """
  new_text = "239.255.255.254/31 10.0.0.2\n224.0.0.0/32 10.0.0.1\n"
  expect Diff { old_text: "", new_text, list: true }.run() == moved(stdout)
}

// Marks

test "diff shows the groups that move when a mark is added or removed" with scenarios {
  expect Diff { old_text: shared_video, new_text: preferred_video }.run() == moved("""
    10.0.2.3 239.1.0.0/16 -> 10.0.2.1 239.1.0.0/16 groups 21864 first 239.1.0.0
    10.0.2.2 239.1.0.0/16 -> 10.0.2.1 239.1.0.0/16 groups 21875 first 239.1.0.5
    moved 43739 of 268435456, lost 0, gained 0

    """)
  expect Diff { old_text: preferred_video, new_text: shared_video }.run() == moved("""
    10.0.2.1 239.1.0.0/16 -> 10.0.2.3 239.1.0.0/16 groups 21864 first 239.1.0.0
    10.0.2.1 239.1.0.0/16 -> 10.0.2.2 239.1.0.0/16 groups 21875 first 239.1.0.5
    moved 43739 of 268435456, lost 0, gained 0

    """)
}

test "the standbys take over when the marked line is taken out" with scenarios {
  new_text = preferred_video.replace("239.1.0.0/16 10.0.2.1 preferred\n", "")
  stdout = """
    239.1.2.0 10.0.2.1 239.1.0.0/16 -> 10.0.2.3 239.1.0.0/16
    239.1.2.1 10.0.2.1 239.1.0.0/16 -> 10.0.2.3 239.1.0.0/16
    239.1.2.2 10.0.2.1 239.1.0.0/16 -> 10.0.2.2 239.1.0.0/16
    239.1.2.3 10.0.2.1 239.1.0.0/16 -> 10.0.2.2 239.1.0.0/16
    moved 4 of 4, lost 0, gained 0

    """
  expect Diff { old_text: preferred_video, new_text, only: "239.1.2.0/30\n", list: true }.run()
    == moved(stdout)
}

test "a mark that changes no group's RP moves nothing" with scenarios {
  old_text = "239.255.0.9/32 10.0.4.1\n239.1.0.0/16 10.0.2.1\n239.1.0.0/16 10.0.2.2\n"
  new_text = old_text.replace("\n", " preferred\n") + "239.1.0.0/16 10.0.2.3\n"
  expect Diff { old_text, new_text }.run() == CommandResult { stdout: nothing_moved }
}

test "deleting every standby moves nothing" with scenarios {
  marked = "239.1.0.0/16 10.0.2.1 preferred\n"
  old_text = "{marked}239.1.0.0/16 10.0.2.2\n239.1.0.0/16 10.0.2.3\n"
  expect Diff { old_text, new_text: marked }.run() == CommandResult { stdout: nothing_moved }
}

// The file of groups

test "diff --only counts just those groups, and each of them once" with scenarios {
  old_text = "239.1.0.0/16 10.0.2.1\n239.1.0.0/16 10.0.2.2\n239.1.5.0/24 10.0.2.1\n"
  new_text = "239.0.0.0/8 10.0.2.2\n239.0.0.0/8 10.0.2.3\n"
  only = "239.1.200.0/24\n239.1.4.0/23\n239.0.255.255\n239.1.5.128/25\n"
  stdout = """
    none -> 10.0.2.2 239.0.0.0/8 groups 1 first 239.0.255.255
    10.0.2.1 239.1.0.0/16 -> 10.0.2.3 239.0.0.0/8 groups 177 first 239.1.4.1
    10.0.2.2 239.1.0.0/16 -> 10.0.2.3 239.0.0.0/8 groups 81 first 239.1.4.2
    10.0.2.1 239.1.0.0/16 -> 10.0.2.2 239.0.0.0/8 groups 91 first 239.1.4.5
    10.0.2.1 239.1.5.0/24 -> 10.0.2.2 239.0.0.0/8 groups 128 first 239.1.5.0
    10.0.2.1 239.1.5.0/24 -> 10.0.2.3 239.0.0.0/8 groups 128 first 239.1.5.3
    moved 606 of 769, lost 0, gained 1

    """
  expect Diff { old_text, new_text, only }.run() == moved(stdout)
}

test "diff --only --list gives those groups in numeric order" with scenarios {
  only = "# groups in use\r\n239.255.0.9\r\n239.1.2.0/29  # cameras\r\n\r\n10.0.0.1\r\n"
    + "239.1.2.4/30\r\n239.1.2.5\r\n232.1.1.1\r\n239.1.200.10"
  stdout = """
    232.1.1.1 none -> 10.0.5.1 232.1.0.0/16
    239.1.2.0 10.0.2.3 239.1.0.0/16 -> 10.0.2.2 239.1.0.0/16
    239.1.2.6 10.0.2.3 239.1.0.0/16 -> 10.0.2.1 239.1.0.0/16
    239.1.2.7 10.0.2.3 239.1.0.0/16 -> 10.0.2.1 239.1.0.0/16
    239.255.0.9 10.0.4.1 239.255.0.9/32 -> 10.0.1.1 239.0.0.0/8
    moved 5 of 11, lost 0, gained 1

    """
  new_text = "{smaller_campus}232.1.0.0/16 10.0.5.1\n"
  expect Diff { old_text: campus, new_text, only, list: true }.run() == moved(stdout)
}

test "diff refuses a file that has no multicast group" with scenarios {
  only = each(
    "",
    "\u{feff}",
    "# groups in use\n",
    "10.0.0.1",
    "# groups in use\n\n139.255.0.9  # paging\n240.0.0.0\n",
  )

  new_text = each(without_paging, with_paging, "")
  expect Diff { old_text: with_paging, new_text, only, list: each(false, true) }.run()
    == refusal("the file of groups has no multicast group, so there's nothing to compare")
}

test "one multicast group is enough, even if neither table serves it" with scenarios {
  only = "10.0.0.1\n232.1.1.1\n240.0.0.0\n"
  expect Diff { old_text: each(with_paging, ""), new_text: "", only, list: each(false, true) }.run()
    == CommandResult { stdout: "moved 0 of 1, lost 0, gained 0\n" }
}

test "a group that isn't multicast is skipped, but its /32 is refused" with scenarios {
  only = "239.1.2.3\n10.0.0.1\n10.0.0.1/32\n"
  expect Diff { old_text: without_paging, new_text: without_paging, only }.run()
    == refusal("line 3 of the groups: {not_multicast}")
}

// Reading the files

test "a comment may have other text, and a form feed outside one is space" with scenarios {
  old_text = "# Ålesund … вход \u{2027}\n\u{c}\n{with_paging}"
  expect Diff { old_text, new_text: "", only: "10.0.0.1\n232.1.1.1\t# Ås\tvideo\n" }.run()
    == CommandResult { stdout: "moved 0 of 1, lost 0, gained 0\n" }
}

test "diff reports the first fault in its files, and nothing else" with scenarios {
  missing = "\"gone\": no such file or folder"
  (operands, message) = each(
    ("bad rps", "line 2 of the old table: {stray_bits}"),
    ("rps bad", "line 2 of the new table: {stray_bits}"),
    ("bad bad", "line 2 of the old table: {stray_bits}"),
    ("bad gone", "line 2 of the old table: {stray_bits}"),
    ("gone bad", missing),
    ("rps gone", missing),
    ("rps bad --only empty", "line 2 of the new table: {stray_bits}"),
    ("bad rps --only empty", "line 2 of the old table: {stray_bits}"),
    ("--only gone rps bad", "line 2 of the new table: {stray_bits}"),
    ("rps gone --only bad", missing),
    ("rps rps --only gone", missing),
    ("rps netmask --only oops", "line 3 of the new table: {not_unicast}"),
    ("rps empty --only typo", "line 2 of the groups: {not_multicast}"),
    (
      "rps rps --only oops",
      "line 1 of the groups: expected one IPv4 group or range, such as 239.1.2.3 or 239.1.0.0/16",
    ),
  )

  with_tool(() => {
    scenarios.write_file("netmask", "239.0.0.0/8 10.0.1.2\n\n239.1.0.0/16 255.255.0.0\n")
    scenarios.write_file("oops", "oops\n")
    scenarios.write_file("typo", "239.1.2.3\n139.1.0.0/16\n")
    expect run_command("diff {operands} {each("", "--list")}") == refusal(message)
  })
}

// The command line

test "diff's options may come anywhere, and its last range needs no LF" with scenarios {
  stdout = """
    239.255.0.9 10.0.4.1 239.255.0.9/32 -> 10.0.1.1 239.0.0.0/8
    moved 1 of 65536, lost 0, gained 0

    """
  with_tool(() => {
    scenarios.write_file("old", with_paging)
    scenarios.write_file("new", without_paging)
    scenarios.write_file("live", "239.255.0.0/16")
    expect run_command("diff --list old new --only=live --list") == moved(stdout)
  })
}

test "a second --only is refused, before any file is read" with scenarios {
  arguments = each(
    "old new --only a --only b",
    "--only=a bad new --list --only a",
    "gone --only=gone new --only=b",
  )

  with_tool(() => {
    scenarios.write_file("old", with_paging)
    scenarios.write_file("new", without_paging)
    scenarios.write_file("a", "239.255.0.9\n")
    scenarios.write_file("b", "239.1.2.3\n")
    expect run_command("diff {arguments}") == refusal("--only was given twice (see --help)")
  })
}

// Of each file's groups, this many are compared and this many move.
table GroupFile | text: Str               | compared: Int | moved: Int {
  paging        | "239.255.0.9\n"         | 1             | 1
  video         | "239.1.2.0/30\n"        | 4             | 0
  unserved      | "10.0.0.1\n232.1.1.1\n" | 1             | 0
}

type DiffOption = only(GroupFile) | only_joined(GroupFile) | list

test "a verdict covers all the files of groups that diff was given" (drawn: List<(DiffOption, u8)>)
    with scenarios {
  var words: List<Text> = ["old", "new"], given = List<GroupFile>()
  for (option, place) in drawn.first_items(4) {
    if option is :only(file) | :only_joined(file) { given.push(file) }
    words.insert(place % (words.size + 1), match option {
      :only(file) => "--only {file.name}"
      :only_joined(file) => "--only={file.name}"
      :list => "--list"
    })
  }

  files = Set.of(given).keys()
  compared = if given.is_empty() { 1 << 28 } else { files.sum(file => file.compared) }
  moves = if given.is_empty() { 1 } else { files.sum(file => file.moved) }
  with_tool(() => {
    scenarios.write_file("old", with_paging)
    scenarios.write_file("new", without_paging)
    for file in GroupFile.all { scenarios.write_file(file.name, file.text) }
    outcome = run_command("diff {words.join(" ")}")
    if outcome.exit_code == 2 {
      expect outcome.stdout == "" and given.size > 1
    } else {
      expect outcome.exit_code == moves
      expect outcome.stdout.ends_with("moved {moves} of {compared}, lost 0, gained 0\n")
    }
  })
}
