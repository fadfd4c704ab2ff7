// rp-lookup lookup TABLE [GROUP...] [--scan]
// rp-lookup bench TABLE [--groups N] [--seed N]
// rp-lookup diff OLD NEW [--only FILE] [--list]
//
// Exits with 1 if the trie and the scan disagree or if a group moves, with 2 for a bad command line
// or input that's refused or can't be read, and with 101 if output was lost.
import cli
import io
import ./bench
import ./bench_command
import ./comparison { Comparison, Move, moves_are_exact }
import ./diff
import ./election { Candidate }
import ./group_reader
import ./group_set { is_in_ranges }
import ./loading { load_candidates, load_groups }
import ./lookup_command
import ./output
import ./problems { Refusal }
import ./ranges { Address, Range, multicast }

// Finds the rendezvous point (RP) that serves a multicast group. Each line of TABLE is a range and
// a candidate RP, as in `239.1.0.0/16 10.0.0.1`. Add `preferred` after the RP to have the
// unmarked entries of that range stand by.
type Command =
  // print the RP of each group, or of each line of standard input
  | lookup(table: cli.File, groups: List<Text>, lookup_command.Options)
  // check that the trie and the scan agree on random groups, and time them
  | bench(table: cli.File, bench_command.Options)
  // show which groups get a different RP, and exit with 1 if any do
  | diff(old: cli.File, new: cli.File, DiffOptions)

data DiffOptions {
  only: cli.File?,  // compare just the groups and ranges in FILE
  list: Bool,       // print a line for each group that moves
}

Command is cli.Cli
DiffOptions is cli.Cli { only as "--only FILE" }

// Returns whether any group moves.
fn run_diff(old_file: Path, new_file: Path, options: DiffOptions) -> Bool {
  // What's compared is the files, just as they were read, or without one, all of 224.0.0.0/4.
  claim before show_moves(old_table, new_table, only, list) {
    load_candidates(table: old_file) returned old_table
      and load_candidates(table: new_file) returned new_table
      and list == options.list
      and if options.only is none { only == [multicast] } else { load_groups returned only }
  }

  old_table = load_candidates(old_file, :old_table)
  new_table = load_candidates(new_file, :new_table)
  only: List<Range> = if options.only is some(file) {
    load_groups(file.path())
  } else {
    [multicast]
  }

  show_moves(old_table, new_table, only, options.list)
}

// Returns whether any group moves.
fn show_moves(
  old_table: [Candidate],
  new_table: [Candidate],
  take only: List<Range>,
  list: Bool,
) -> Bool {
  proved require group_reader.are_multicast(only)
  proved require not only.is_empty()
  claim before diff.print_report(shown) { shown.is_of(old_table, new_table, old only) }
  claim before diff.print_list(shown) { shown.is_of(old_table, new_table, old only) }

  // There's no verdict unless a group has been compared.
  claim before diff.print_report(shown) { shown.compared_count() >= 1 }
  claim before diff.print_list(shown) { shown.compared_count() >= 1 }

  // A change is never waved through if it would move a group that's in use.
  claim if succeeds and not list {
    result == any group: Address {
      is_in_ranges(group, old only)
        and election.scan(old_table, group)?.rp != election.scan(new_table, group)?.rp
    }
  }

  proof group_set.ranges_have_a_group(only)
  comparison = Comparison(old_table, new_table, only)
  proof moves_are_exact(comparison, 0xe000_0000, 0xf000_0000)
  prove every group: Address {
    if comparison.change_at(group) is some(change) {
      comparison.moves().has(Move { group, change })
    }
  }

  prove if comparison.moves().first() is some(move) { comparison.change_at(move.group) is not none }
  totals = if list { diff.print_list(comparison) } else { diff.print_report(comparison) }
  totals.moved > 0
}

// Returns the exit code.
fn run(command: Command) -> u8 {
  // Any other way to print would carry on in silence when its output was lost.
  claim never uses Stdout except [io.write_stdout]

  match command {
    :lookup(table, groups, options) => lookup_command.run(table.path(), groups, options)
    :bench(table, options) => bench_command.run(table.path(), options)
    :diff(old_file, new_file, options) => {
      if run_diff(old_file.path(), new_file.path(), options) { return 1 }
    }
  }

  0
}

// A repeated option usually keeps its last value, but `diff` mustn't drop a file of groups. So its
// command line is read again, more strictly. A flag such as `--list` may be repeated even then.
fn read_command() -> Command {
  command = cli.read<Command>("rp-lookup")
  if command is :diff(_, _, _) {
    cli.read<Command>("rp-lookup", reject_repeats: true)
  } else {
    command
  }
}

fn main() -> u8 {
  command = read_command() catch e { return cli.report(e) }
  run(command) catch e {
    match e {
      bench.Disagreement(found) => io.report(1, "rp-lookup: {found.message()}")
      Refusal(refusal) => io.report(2, "rp-lookup: {refusal.message()}")
      io.Error(reason) => io.report(2, "rp-lookup: {reason}")
      // A reader that has had enough, such as `head`, ends this quietly, as it would a C program.
      output.LostOutput(lost) if lost.cause.reason is :closed => 141
      output.LostOutput(lost) => io.report(101, "rp-lookup: output was lost: {lost.cause}")
    }
  }
}
