// Why input is refused, and the messages that say so.
must not panic

pub table Problem | message: LogLine {
  bad_entry       | "expected a range and an RP, as in 239.1.0.0/16 10.0.0.1"
  bad_mark        | "only `preferred` may follow the RP"
  bad_range       | "expected an IPv4 range, such as 239.1.0.0/16"
  bad_length      | "expected a prefix length from 0 to 32"
  stray_bits      | "the range's address has bits set after its prefix"
  bad_rp          | "expected the RP's IPv4 address, such as 10.0.0.1"
  not_multicast   | "expected a multicast range, wholly inside 224.0.0.0/4"
  not_unicast     | "expected a unicast RP, whose first number is from 1 to 223 and isn't 127"
  bad_group       | "expected a group's IPv4 address, such as 239.1.2.3"
  bad_selection   | "expected one IPv4 group or range, such as 239.1.2.3 or 239.1.0.0/16"
  lone_cr         | "expected LF or CR LF at the end of each line, but found a lone CR"
  other_break     | "the comment has a line break that isn't LF, such as a form feed or U+2028"
}

pub data BadLine { number: Int, problem: Problem }

// What a message calls each thing that has lines.
pub table Source | title: LogLine {
  sole_table     | "the table"
  old_table      | "the old table"
  new_table      | "the new table"
  groups         | "the groups"
  input          | "the input"
}

pub type Refusal = bad_line(Source, BadLine) | bad_operand(Text) | no_groups

pub fn Refusal.message(self) -> LogLine {
  match self {
    :bad_line(source, bad) => "line {bad.number} of {source.title}: {bad.problem.message}"
    :bad_operand(text) => "{text}: {Problem.bad_group.message}"
    :no_groups => "the file of groups has no multicast group, so there's nothing to compare"
  }
}
