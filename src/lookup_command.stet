// The `lookup` command, which prints each group's RP.
import cli
import ./answer_format
import ./answers
import ./batch { Batch, Finder }
import ./batch_scan { Columns }
import ./election { Candidate }
import ./loading { load_candidates }
import ./notation
import ./output
import ./problems { BadLine, Refusal }
import ./ranges { Address }
import ./rp_set { RpSet }
import ./stream

pub data Options {
  scan: Bool,  // use the linear scan in place of the trie
}

// Without this, `--help` would leave out the comment on each option.
Options is cli.Cli

pub fn run(table: Path, operands: [Text], options: Options) {
  // Whichever way is chosen, it has the plain scan's answers for the whole table, as it was read.
  claim before answer_groups<RpSet>(_, set) {
    any load_candidates returned loaded { agrees_with_scan(set, loaded) }
  }

  claim before answer_groups<Columns>(_, columns) {
    any load_candidates returned loaded { agrees_with_scan(columns, loaded) }
  }

  candidates = load_candidates(table, :sole_table)
  if options.scan {
    answer_groups(operands, Columns.new(candidates))
  } else {
    answer_groups(operands, RpSet.new(candidates))
  }
}

// Prints the answer for each operand, or if there are none, for each line of standard input.
fn answer_groups<F: Finder>(operands: [Text], finder: F) {
  proved require every group: Address { is_routable(group, finder.answer_for(group)) }
  claim before answer_operands<F>(_, used) { have_same_answers(used, finder) }
  claim before answers.answer_lines<F>(_, _, used) { have_same_answers(used, finder) }

  if not operands.is_empty() { return answer_operands(operands, finder) }
  stream.convert_lines((text, edit output) => {
    answers.answer_lines(text, edit output, finder)
  }) catch BadLine(bad) {
    fail Refusal.bad_line(:input, bad)
  }
}

fn answer_operands(operands: [Text], finder: any Finder) {
  claim before output.print(line) {
    any operand in operands {
      notation.address_in(operand) is some(group)
        and line == answer_format.line_for(group, finder.answer_for(group)) + "\n"
    }
  }

  for operand in operands {
    group = notation.parse_group(operand) catch _ { fail Refusal.bad_operand(operand) }
    var batch = Batch.of([group])
    finder.find(edit batch)
    output.print("{answer_format.answer_line(group, batch.answer(0))}\n")
  }
}

spec fn agrees_with_scan(finder: any Finder, table: [Candidate]) -> Bool {
  every group: Address { finder.answer_for(group) == election.scan(table, group) }
}

spec fn have_same_answers(a: any Finder, b: any Finder) -> Bool {
  every group: Address { a.answer_for(group) == b.answer_for(group) }
}

// An answer never sends a router to an RP that can't exist, or takes in any traffic but multicast.
spec fn is_routable(group: Address, answer: Candidate?) -> Bool {
  Candidate { range, rp } = answer else return true
  rp >> 24 is not 0 | 127 | 224..=255 and group >> 28 == 0xe and every other: Address {
    if range.covers(other) { other >> 28 == 0xe }
  }
}
