// How addresses, tables and answers are written.
must not panic

import addr
import ./election { Candidate }
import ./layout
import ./problems { BadLine, Problem }
import ./ranges { Address, PrefixLength, Range }
import ./rp_table { Table }

const preferred_word = "preferred"

// One bad line refuses the whole table. A router that skipped it would disagree with the others.
pub fn parse_table(text: [u8]) -> Table {
  spec lines = layout.lines_of(text)
  claim if succeeds { is_table(text, result) }
  claim if fails bad {
    lines.find_where(line => not is_good_line(line)) == bad.number - 1
  }

  claim never panics
  claim terminates

  without_mark = text.strip_prefix(layout.byte_order_mark) else text
  var table = Table.new()
  for index, line in without_mark.split('\n').list() {
    invariant has_entries(lines[..index], table)

    add_line(edit table, line, index + 1)
  }

  table
}

// Every line is good, and the table has just their entries and marks, in order.
pub spec fn is_table(text: [u8], table: Table) -> Bool { has_entries(layout.lines_of(text), table) }

pub spec fn has_entries(lines: [[u8]], table: Table) -> Bool {
  (every line in lines { is_good_line(line) })
    and table.entries == lines.flat_map(line => entries_on(line))
    and table.preferred == lines.flat_map(line => preferred_on(line))
}

// A line has an allowed entry, or else nothing but space and a comment.
pub spec fn is_good_line(line: [u8]) -> Bool {
  layout.is_one_line(line)
    and (layout.uncommented(line).is_empty() or not entries_on(line).is_empty())
}

pub spec fn entries_on(line: [u8]) -> [Candidate] {
  candidate = entry_in(layout.uncommented(line)) else return []
  if is_allowed(candidate) { [candidate] } else { [] }
}

pub spec fn preferred_on(line: [u8]) -> [Candidate] {
  if is_marked(layout.uncommented(line)) { entries_on(line) } else { [] }
}

// A router could use this entry.
pub spec fn is_allowed(candidate: Candidate) -> Bool {
  is_allowed_range(candidate.range) and is_allowed_rp(candidate.rp)
}

pub spec fn are_allowed(candidates: [Candidate]) -> Bool {
  every candidate in candidates { is_allowed(candidate) }
}

// All of it is from 224.0.0.0 to 239.255.255.255.
pub spec fn is_allowed_range(range: Range) -> Bool {
  0xe000_0000 <= range.first and range.first + (1 << (32 - range.length)) - 1 <= 0xefff_ffff
}

// It's from 1.0.0.0 to 126.255.255.255, or from 128.0.0.0 to 223.255.255.255.
spec fn is_allowed_rp(rp: Address) -> Bool {
  0x0100_0000 <= rp <= 0x7eff_ffff or 0x8000_0000 <= rp <= 0xdfff_ffff
}

// The line has this entry, with no mark.
pub spec fn is_entry(line: [u8], candidate: Candidate) -> Bool {
  layout.is_one_line(line)
    and entries_on(line) == [candidate]
    and not is_marked(layout.uncommented(line))
}

// An entry is a range, the RP, and perhaps the mark.
pub spec fn entry_in(content: [u8]) -> Candidate? {
  words = content.word_list()
  if words.size != 2 and not is_marked(content) { return none }
  Candidate { range: try range_in(words[0]), rp: try address_in(words[1]) }
}

pub spec fn is_marked(content: [u8]) -> Bool {
  words = content.word_list()
  words.size == 3 and words[2] == "preferred"
}

// A range is FIRST/LENGTH, where no bit of FIRST is set after the prefix.
pub spec fn range_in(word: [u8]) -> Range? {
  (start, some(digits)) = word.cut('/') else return none
  first = try address_in(start)
  length = try digits.parse_digits(10)
  if not 0 <= length <= 32 or first % (1 << (32 - length)) != 0 { return none }
  Range { first, length: PrefixLength(length) }
}

// An address has just one spelling: its four bytes in decimal, with dots and no leading zeros.
pub spec fn address_in(text: [u8]) -> Address? {
  claim if result is some(address) { text == ip_dotted(address) }
  claim every address: Address {
    if text == ip_dotted(address) { result == address }
  } by {
    ip_reads4(address)
  }

  ip_spelled(text)
  Address(try parsed_ipv4(text))
}

// Adds the line's entry, if it has one.
pub fn add_line(edit table: Table, line: [u8], number: Int) {
  claim succeeds == is_good_line(line)
  claim if succeeds { table.entries == old table.entries + entries_on(line) }
  claim if succeeds { table.preferred == old table.preferred + preferred_on(line) }
  claim if fails bad { bad.number == number }

  entry = (layout.content_of(line) catch problem { fail BadLine { number, problem } }) else return
  (candidate, is_preferred) = parse_entry(entry) catch problem { fail BadLine { number, problem } }
  if why_impossible(candidate) is some(problem) { fail BadLine { number, problem } }
  table.add(candidate, is_preferred)
}

// Returns why no router could use the entry, or none if one could.
pub inline fn why_impossible(candidate: Candidate) -> Problem? {
  claim (result is none) == is_allowed(candidate)

  if not candidate.range.is_multicast() { return :not_multicast }
  if not ranges.is_unicast(candidate.rp) { return :not_unicast }
  none
}

pub fn parse_group(text: [u8]) -> Address {
  claim if succeeds { result == address_in(text) } else { address_in(text) is none }

  parse_address(text) else fail Problem.bad_group
}

// Returns the entry, and whether it's marked as preferred.
fn parse_entry(entry: [u8]) -> (Candidate, Bool) {
  claim if succeeds { result.0 == entry_in(entry) } else { entry_in(entry) is none }
  claim if succeeds { result.1 == is_marked(entry) }
  claim if fails problem { has_fault(entry, problem) }

  words = entry.words().list()
  is_preferred = words.size == 3 and words[2] == preferred_word
  if words.size < 2 { fail Problem.bad_entry }
  if words.size > 2 and not is_preferred { fail Problem.bad_mark }
  range = parse_range(words[0])
  rp = parse_address(words[1]) else fail Problem.bad_rp
  (Candidate { range, rp }, is_preferred)
}

// The part of the entry that the problem's message blames is really missing or wrong.
spec fn has_fault(entry: [u8], problem: Problem) -> Bool {
  words = entry.word_list()
  match problem {
    :bad_entry => words.size < 2
    :bad_mark => words.size > 2 and not is_marked(entry)
    :bad_range | :bad_length | :stray_bits => words.size >= 1 and range_in(words[0]) is none
    :bad_rp => words.size >= 2 and address_in(words[1]) is none
    else => false
  }
}

pub fn parse_range(text: [u8]) -> Range {
  claim if succeeds { result == range_in(text) } else { range_in(text) is none }

  (start, some(digits)) = text.cut('/') else fail Problem.bad_range
  first = parse_address(start) else fail Problem.bad_range
  number = digits.parse_digits(10) else fail Problem.bad_length
  length = PrefixLength.of(number) else fail Problem.bad_length
  range = Range.around(first, length)
  if range.first != first { fail Problem.stray_bits }
  range
}

fn parse_address(text: [u8]) -> Address? {
  claim result == address_in(text)

  some(:v4(address)) = addr.parse(text) else return none
  address
}

pub fn address_text(address: Address) -> Text {
  claim result == ip_dotted(address)

  addr.Addr.v4(address).text()
}

fn range_text(range: Range) -> Text { "{address_text(range.first)}/{range.length}" }

// Returns the RP and the range that it was chosen for, or "none".
pub fn answer_text(answer: Candidate?) -> Text {
  claim result == spelled(answer)

  winner = answer else return "none"
  "{address_text(winner.rp)} {range_text(winner.range)}"
}

pub spec fn spelled(answer: Candidate?) -> [u8] {
  Candidate { range, rp } = answer else return "none"
  ip_dotted(rp) + " " + ip_dotted(range.first) + "/" + signed_decimal(range.length)
}

// Returns what `lookup` prints for a group, without the LF.
pub fn answer_line(group: Address, answer: Candidate?) -> Text {
  claim result == line_for(group, answer)

  "{address_text(group)} {answer_text(answer)}"
}

pub spec fn line_for(group: Address, answer: Candidate?) -> [u8] {
  Candidate { range, rp } = answer else return ip_dotted(group) + " none"
  ip_dotted(group)
    + " "
    + ip_dotted(rp)
    + " "
    + ip_dotted(range.first)
    + "/"
    + signed_decimal(range.length)
}

// Every allowed entry can be written, and is read back as itself. Any other makes a bad line.
pub proof fn entry_reads_back(candidate: Candidate, digits: [u8]) {
  require digits.parse_digits(10) == Int(candidate.range.length)

  spec (first, rp) = (ip_dotted(candidate.range.first), ip_dotted(candidate.rp))
  spec line = first + "/" + digits + " " + rp
  claim if is_allowed(candidate) { is_entry(line, candidate) } else { not is_good_line(line) }
  claim not line.has('\n')

  ip_reads4(candidate.range.first)
  ip_reads4(candidate.rp)
  range = first + "/" + digits
  prove every c in range { '.' <= c <= '9' }
  prove every c in rp { '.' <= c <= '9' }
  prove layout.uncommented(line) == line
  two_words(range, rp)
  prove not first.has('/')
}

// The same goes for an entry that's written with the mark, and it's read back as marked.
pub proof fn marked_entry_reads_back(candidate: Candidate, digits: [u8]) {
  require digits.parse_digits(10) == Int(candidate.range.length)

  spec (first, rp) = (ip_dotted(candidate.range.first), ip_dotted(candidate.rp))
  spec line = first + "/" + digits + " " + rp + " preferred"
  claim is_good_line(line) == is_allowed(candidate)
  claim if is_allowed(candidate) {
    entries_on(line) == [candidate] and preferred_on(line) == [candidate]
  }

  ip_reads4(candidate.range.first)
  ip_reads4(candidate.rp)
  range = first + "/" + digits
  prove every c in range { '.' <= c <= '9' }
  prove every c in rp { '.' <= c <= '9' }
  prove layout.uncommented(line) == line
  three_words(range, rp, "preferred")
  prove not first.has('/')
}

proof fn three_words(a: [u8], b: [u8], c: [u8]) {
  require a.size > 0, b.size > 0, c.size > 0
  require every x in a { x > ' ' }, every x in b { x > ' ' }, every x in c { x > ' ' }
  claim (a + " " + b + " " + c).word_list() == [a, b, c]
}

proof fn two_words(a: [u8], b: [u8]) {
  require a.size > 0, b.size > 0, every c in a { c > ' ' }, every c in b { c > ' ' }
  claim (a + " " + b).word_list() == [a, b]
}
