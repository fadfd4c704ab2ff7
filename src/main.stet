// rp-lookup lookup TABLE [GROUP...] [--scan]
// rp-lookup bench TABLE [--groups N] [--seed N]
// rp-lookup diff OLD NEW [--only FILE] [--list]
//
// Exits with 1 if the trie and the scan disagree or if a group moves, with 2 for a bad command line
// or input that's refused or can't be read, and with 101 if output was lost.
import cli
import io
import ./bench
import ./bench_command
import ./diff_command
import ./lookup_command
import ./output
import ./problems { Refusal }

// Finds the rendezvous point (RP) that serves a multicast group. Each line of TABLE is a range and
// a candidate RP, as in `239.1.0.0/16 10.0.0.1`. Add `preferred` after the RP to have the
// unmarked entries of that range stand by.
type Command =
  // print the RP of each group, or of each line of standard input
  | lookup(table: cli.File, groups: List<Text>, lookup_command.Options)
  // check that the trie and the scan agree on random groups, and time them
  | bench(table: cli.File, bench_command.Options)
  // show which groups get a different RP, and exit with 1 if any do
  | diff(old: cli.File, new: cli.File, diff_command.Options)

Command is cli.Cli

// Returns the exit code.
fn run(command: Command) -> u8 {
  // Any other way to print would carry on in silence when its output was lost.
  claim never uses Stdout except [io.write_stdout]

  match command {
    :lookup(table, groups, options) => lookup_command.run(table.path(), groups, options)
    :bench(table, options) => bench_command.run(table.path(), options)
    :diff(old_file, new_file, options) => {
      if diff_command.run(old_file.path(), new_file.path(), options) { return 1 }
    }
  }

  0
}

// A repeated option usually keeps its last value, but `diff` mustn't drop a file of groups. So its
// command line is read again, more strictly. A flag such as `--list` may be repeated even then.
fn read_command() -> Command {
  command = cli.read<Command>("rp-lookup")
  if command is :diff(_, _, _) {
    cli.read<Command>("rp-lookup", reject_repeats: true)
  } else {
    command
  }
}

pub fn main() -> u8 {
  command = read_command() catch e { return cli.report(e) }
  run(command) catch e {
    match e {
      bench.Disagreement(found) => io.report(1, "rp-lookup: {found.message()}")
      Refusal(refusal) => io.report(2, "rp-lookup: {refusal.message()}")
      io.Error(reason) => io.report(2, "rp-lookup: {reason}")
      // A reader that has had enough, such as `head`, ends this quietly, as it would a C program.
      output.LostOutput(lost) if lost.cause.reason is :closed => 141
      output.LostOutput(lost) => io.report(101, "rp-lookup: output was lost: {lost.cause}")
    }
  }
}
