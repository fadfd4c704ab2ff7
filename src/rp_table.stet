// A table's entries, and what it means to mark one as preferred.
//
// A mark counts only among entries with the same range, and doesn't depend on the group. So it's
// settled once, by leaving out the standbys, and costs a lookup nothing.
must not panic

import ./election { Candidate }

// `entries` has every line's entry, in order, and `preferred` has the marked lines' again.
pub type Table {
  pub readonly entries: List<Candidate> = [],
  pub readonly preferred: List<Candidate> = [],
}

pub fn Table.new() -> Table { Table {} }

pub inline fn Table.add(edit self, entry: Candidate, is_preferred: Bool = false) {
  @entries.push(entry)
  if is_preferred { @preferred.push(entry) }
}

// Returns the entries that aren't standbys, in order. A standby is an unmarked entry that has the
// same range as a marked one.
pub fn Table.into_candidates(take self) -> List<Candidate> {
  if @preferred.is_empty() { return take @entries }
  marked = Set.of(@preferred)
  marked_ranges = Set.of(@preferred.map(entry => entry.range))
  var candidates = take @entries
  candidates.retain(entry => not marked_ranges.has(entry.range) or marked.has(entry))
  candidates
}
