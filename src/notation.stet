// How addresses, tables and answers are written.
must not panic

import addr
import ./election { Candidate }
import ./ranges { Address, PrefixLength, Range }

pub const byte_order_mark = "\u{feff}"

pub table Problem | message: LogLine {
  bad_entry       | "expected a range and an RP, as in 239.1.0.0/16 10.0.0.1"
  bad_range       | "expected an IPv4 range, such as 239.1.0.0/16"
  bad_length      | "expected a prefix length from 0 to 32"
  stray_bits      | "the range's address has bits set after its prefix"
  bad_rp          | "expected the RP's IPv4 address, such as 10.0.0.1"
  bad_group       | "expected a group's IPv4 address, such as 239.1.2.3"
}

pub data BadLine { number: Int, problem: Problem }

// One bad line refuses the whole table. A router that skipped it would disagree with the others.
pub fn parse_table(text: [u8]) -> List<Candidate> {
  without_mark = text.strip_prefix(byte_order_mark) else text
  var candidates = List<Candidate>()
  for index, line in without_mark.split('\n').list() { add_line(edit candidates, line, index + 1) }
  candidates
}

// Adds the line's entry, if it has one.
pub fn add_line(edit candidates: List<Candidate>, line: [u8], number: Int) {
  entry = content_of(line) else return
  candidates.push(parse_entry(entry) catch problem { fail BadLine { number, problem } })
}

// Returns a line without its comment and the space around it, or none if nothing is left.
pub fn content_of(line: [u8]) -> [u8]? {
  content = line.cut('#').0.trim()
  if content.is_empty() { none } else { content }
}

pub fn parse_group(text: [u8]) -> Address { parse_address(text) else fail Problem.bad_group }

fn parse_entry(entry: [u8]) -> Candidate {
  [range, rp] = entry.words().list() else fail Problem.bad_entry
  Candidate { range: parse_range(range), rp: parse_address(rp) else fail Problem.bad_rp }
}

fn parse_range(text: [u8]) -> Range {
  (start, some(digits)) = text.cut('/') else fail Problem.bad_range
  first = parse_address(start) else fail Problem.bad_range
  number = digits.parse_digits(10) else fail Problem.bad_length
  length = PrefixLength.of(number) else fail Problem.bad_length
  range = Range.around(first, length)
  if range.first != first { fail Problem.stray_bits }
  range
}

fn parse_address(text: [u8]) -> Address? {
  some(:v4(address)) = addr.parse(text) else return none
  address
}

pub fn address_text(address: Address) -> Text { addr.Addr.v4(address).text() }

fn range_text(range: Range) -> Text { "{address_text(range.first)}/{range.length}" }

// Returns the RP and the range that it was chosen for, or "none".
pub fn answer_text(answer: Candidate?) -> Text {
  winner = answer else return "none"
  "{address_text(winner.rp)} {range_text(winner.range)}"
}

// Returns what `lookup` prints for a group, without the LF.
pub fn answer_line(group: Address, answer: Candidate?) -> Text {
  "{address_text(group)} {answer_text(answer)}"
}
