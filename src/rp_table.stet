// A table's entries, and what it means to mark one as preferred.
//
// A mark counts only among entries with the same range, and doesn't depend on the group. So it's
// settled once, by leaving out the standbys, and costs a lookup nothing.
must not panic

import ./election { Candidate }
import ./ranges { Address }

// `entries` has every line's entry, in order, and `preferred` has the marked lines' again.
pub type Table {
  pub readonly entries: List<Candidate> = [],
  pub readonly preferred: List<Candidate> = [],
}
  claim every entry in @preferred { @entries.has(entry) }

pub fn Table.new() -> Table { Table {} }

pub inline fn Table.add(edit self, entry: Candidate, is_preferred: Bool = false) {
  @entries.push(entry)
  if is_preferred { @preferred.push(entry) }
}

// Returns the entries that aren't standbys, in order. A standby is an unmarked entry that has the
// same range as a marked one.
pub fn Table.into_candidates(take self) -> List<Candidate> {
  claim result == (old self).entries.filter(entry => not (old self).is_standby(entry))
  claim never panics
  claim terminates

  if @preferred.is_empty() { return take @entries }
  marked = Set.of(@preferred)
  marked_ranges = Set.of(@preferred.map(entry => entry.range))
  var candidates = take @entries
  candidates.retain(entry => not marked_ranges.has(entry.range) or marked.has(entry))
  candidates
}

spec fn Table.is_standby(self, entry: Candidate) -> Bool {
  not @preferred.has(entry) and any marked in @preferred { marked.range == entry.range }
}

// The whole rule for a user's table. It's about all the entries, and says nothing of standbys.
spec fn Table.elects(self, answer: Candidate?, group: Address) -> Bool {
  winner = answer else return every other in @entries { not other.range.covers(group) }
  @entries.has(winner) and winner.range.covers(group) and every other in @entries {
    not (other.range.covers(group) and @beats(other, winner, group))
  }
}

spec fn Table.beats(self, a: Candidate, b: Candidate, group: Address) -> Bool {
  if a.range.length != b.range.length { return a.range.length > b.range.length }
  if @preferred.has(a) != @preferred.has(b) { return @preferred.has(a) }
  election.beats(a, b, group)
}

// What every command answers, since the trie and the scan are proved to agree with election.scan.
fn Table.answer(take self, group: Address) -> Candidate? {
  election.scan(@into_candidates(), group)
}

pub proof fn answers_follow_the_rule(table: Table, group: Address) {
  claim table.elects(table.answer(group), group)
}

// The rule leaves no choice, so any two routers that follow it agree.
proof fn one_answer(table: Table, a: Candidate?, b: Candidate?, group: Address) {
  require table.elects(a, group), table.elects(b, group)

  claim a == b
}

pub proof fn standby_is_never_chosen(table: Table, marked: Candidate, group: Address) {
  require table.preferred.has(marked)

  claim if table.answer(group) is some(winner) and winner.range == marked.range {
    table.preferred.has(winner)
  }
}

// A mark never leaves a group without an RP, or hands it to another range.
pub proof fn marks_keep_the_range(table: Table, group: Address) {
  claim table.answer(group)?.range == election.scan(table.entries, group)?.range
}

pub proof fn no_marks_change_nothing(table: Table) {
  require table.preferred.is_empty()

  claim table.into_candidates() == table.entries
}

// Neither the order of the lines matters, nor how often an entry is written, with or without a
// mark.
pub proof fn order_and_repeats_are_ignored(a: Table, b: Table, group: Address) {
  require every entry: Candidate { a.entries.has(entry) == b.entries.has(entry) }
  require every entry: Candidate { a.preferred.has(entry) == b.preferred.has(entry) }

  claim every entry: Candidate {
    a.into_candidates().has(entry) == b.into_candidates().has(entry)
  }

  claim a.answer(group) == b.answer(group)

  answers_follow_the_rule(a, group)
  answers_follow_the_rule(b, group)
  one_answer(a, a.answer(group), b.answer(group), group)
}

// Taking an entry out, marked or not, doesn't disturb the groups that it wasn't serving.
pub proof fn only_its_groups_move(before: Table, after: Table, lost: Candidate, group: Address) {
  require after.entries == before.entries.filter(entry => entry != lost)
  require after.preferred == before.preferred.filter(entry => entry != lost)
  require before.answer(group) != lost

  claim after.answer(group) == before.answer(group)

  // Both answers follow the rule for the smaller table, and only one can.
  answers_follow_the_rule(before, group)
  answers_follow_the_rule(after, group)
  prove after.elects(before.answer(group), group)
  one_answer(after, after.answer(group), before.answer(group), group)
}
