// rp-lookup lookup TABLE [GROUP...]
//
// Exits with 2 for a bad command line or input that's malformed or can't be read.
import cli
import io
import ./election { Candidate }
import ./notation
import ./ranges { Address }

// Finds the rendezvous point (RP) that serves a multicast group. Each line of TABLE is a range and
// a candidate RP, as in `239.1.0.0/16 10.0.0.1`.
type Command =
  // print the RP of each group, or of each line of standard input
  | lookup(table: cli.File, groups: List<Text>)

Command is cli.Cli

type Failure = bad_table(notation.BadLine) | bad_input(notation.BadLine) | bad_operand(Text)

fn load(table: Path) -> List<Candidate> {
  text = io.read(table)
  notation.parse_table(text) catch bad { fail Failure.bad_table(bad) }
}

// Calls `visit` with each operand, or if there are none, with each line of standard input.
fn each_group(operands: [Text], visit: fn(Address)) {
  for operand in operands {
    visit(notation.parse_group(operand) catch _ { fail Failure.bad_operand(operand) })
  }

  if not operands.is_empty() { return }
  var number = 0
  io.each_stdin_line(line => {
    number += 1
    content = notation.content_of(line) else return
    group = notation.parse_group(content) catch problem {
      fail Failure.bad_input(notation.BadLine { number, problem })
    }

    visit(group)
  })
}

fn lookup(candidates: [Candidate], operands: [Text]) {
  each_group(operands, group => {
    answer = election.scan(candidates, group)
    Console.print("{notation.address_text(group)} {notation.answer_text(answer)}")
  })
}

fn run(command: Command) {
  match command {
    :lookup(table, groups) => lookup(load(table.path()), groups)
  }
}

fn Failure.message(self) -> LogLine {
  match self {
    :bad_table(bad) => "line {bad.number} of the table: {bad.problem.message}"
    :bad_input(bad) => "line {bad.number} of the input: {bad.problem.message}"
    :bad_operand(text) => "{text}: {notation.Problem.bad_group.message}"
  }
}

fn main() -> u8 {
  command = cli.read<Command>("rp-lookup") catch e { return cli.report(e) }
  run(command) catch e {
    return match e {
      Failure(failure) => io.report(2, "rp-lookup: {failure.message()}")
      io.Error(reason) => io.report(2, "rp-lookup: {reason}")
    }
  }

  0
}
