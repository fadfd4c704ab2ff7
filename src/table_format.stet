// What a line of a table may say, and the plain parser for one line.
must not panic

part proofs/table_format

import ./election { Candidate }
import ./layout { is_one_line, uncommented }
import ./notation
import ./problems { BadLine, Problem }
import ./ranges { Address, Range }
import ./rp_table { Table }

const preferred_word = "preferred"

// Adds the line's entry, if it has one.
pub fn add_line(edit table: Table, line: [u8], number: Int) {
  claim succeeds == is_good_line(line)
  claim if succeeds { table.entries == old table.entries + entries_on(line) }
  claim if succeeds { table.preferred == old table.preferred + preferred_on(line) }
  claim if fails bad { bad.number == number }

  entry = (layout.content_of(line) catch problem { fail BadLine { number, problem } }) else return
  (candidate, is_preferred) = parse_entry(entry) catch problem { fail BadLine { number, problem } }
  if why_impossible(candidate) is some(problem) { fail BadLine { number, problem } }
  table.add(candidate, is_preferred)
}

// Returns the entry, and whether it's marked as preferred.
fn parse_entry(entry: [u8]) -> (Candidate, Bool) {
  claim if succeeds { result.0 == entry_in(entry) } else { entry_in(entry) is none }
  claim if succeeds { result.1 == is_marked(entry) }
  claim if fails problem { has_fault(entry, problem) }

  words = entry.words().list()
  is_preferred = words.size == 3 and words[2] == preferred_word
  if words.size < 2 { fail Problem.bad_entry }
  if words.size > 2 and not is_preferred { fail Problem.bad_mark }
  range = notation.parse_range(words[0])
  rp = notation.parse_address(words[1]) else fail Problem.bad_rp
  (Candidate { range, rp }, is_preferred)
}

// Returns why no router could use the entry, or none if one could.
pub inline fn why_impossible(candidate: Candidate) -> Problem? {
  claim (result is none) == is_allowed(candidate)

  if not candidate.range.is_multicast() { return :not_multicast }
  if not ranges.is_unicast(candidate.rp) { return :not_unicast }
  none
}

// Every line is good, and the table has just their entries and marks, in order.
pub spec fn is_table(text: [u8], table: Table) -> Bool { has_entries(layout.lines_of(text), table) }

pub spec fn has_entries(lines: [[u8]], table: Table) -> Bool {
  (every line in lines { is_good_line(line) })
    and table.entries == lines.flat_map(line => entries_on(line))
    and table.preferred == lines.flat_map(line => preferred_on(line))
}

// A line has an allowed entry, or else nothing but space and a comment.
pub spec fn is_good_line(line: [u8]) -> Bool {
  is_one_line(line) and (uncommented(line).is_empty() or not entries_on(line).is_empty())
}

// The line has this entry, with no mark.
pub spec fn is_entry(line: [u8], candidate: Candidate) -> Bool {
  is_one_line(line) and entries_on(line) == [candidate] and not is_marked(uncommented(line))
}

pub spec fn entries_on(line: [u8]) -> [Candidate] {
  candidate = entry_in(uncommented(line)) else return []
  if is_allowed(candidate) { [candidate] } else { [] }
}

pub spec fn preferred_on(line: [u8]) -> [Candidate] {
  if is_marked(uncommented(line)) { entries_on(line) } else { [] }
}

// An entry is a range, the RP, and perhaps the mark.
pub spec fn entry_in(content: [u8]) -> Candidate? {
  words = content.word_list()
  if words.size != 2 and not is_marked(content) { return none }
  Candidate { range: try notation.range_in(words[0]), rp: try notation.address_in(words[1]) }
}

pub spec fn is_marked(content: [u8]) -> Bool {
  words = content.word_list()
  words.size == 3 and words[2] == "preferred"
}

// The part of the entry that the problem's message blames is really missing or wrong.
spec fn has_fault(entry: [u8], problem: Problem) -> Bool {
  words = entry.word_list()
  match problem {
    :bad_entry => words.size < 2
    :bad_mark => words.size > 2 and not is_marked(entry)
    :bad_range | :bad_length | :stray_bits =>
      words.size >= 1 and notation.range_in(words[0]) is none
    :bad_rp => words.size >= 2 and notation.address_in(words[1]) is none
    else => false
  }
}

pub spec fn are_allowed(candidates: [Candidate]) -> Bool {
  every candidate in candidates { is_allowed(candidate) }
}

// A router could use this entry.
pub spec fn is_allowed(candidate: Candidate) -> Bool {
  is_allowed_range(candidate.range) and is_allowed_rp(candidate.rp)
}

// All of it is from 224.0.0.0 to 239.255.255.255.
pub spec fn is_allowed_range(range: Range) -> Bool {
  0xe000_0000 <= range.first and range.first + (1 << (32 - range.length)) - 1 <= 0xefff_ffff
}

// It's from 1.0.0.0 to 126.255.255.255, or from 128.0.0.0 to 223.255.255.255.
spec fn is_allowed_rp(rp: Address) -> Bool {
  0x0100_0000 <= rp <= 0x7eff_ffff or 0x8000_0000 <= rp <= 0xdfff_ffff
}
