// A table of candidates, arranged so that a trie finds a group's RP.
import ./election { Candidate }
import ./ranges { Address, PrefixLength, Range }
import ./trie { Trie }

const no_range = 0

// The RPs that tie for a range are kept in one or more quads in a row, and a group's label is where
// those of its most specific range start. `tags` has an item for each quad.
pub type RpSet { trie: Trie, quads: List<Quad>, tags: List<Tag> }

// A lookup always hashes four RPs, and repeats fill any spare places. That's quicker than a loop
// whose length the processor can't predict.
type Quad = [Address; 4]

// A range's prefix length, plus `has_more` if the next quad is for the same range.
type Tag = u8

const has_more = 64

pub fn RpSet.new(take candidates: List<Candidate>) -> RpSet {
  candidates.sort_by_int(candidate => candidate.range.order())
  var entries = List<trie.Entry>(), quads: List<Quad> = [[0; 4]], tags: List<Tag> = [0]
  var rps = List<Address>()
  for at, candidate in candidates {
    rps.push(candidate.rp)
    if candidates.get(at + 1)?.range == candidate.range { continue }
    entries.push(trie.Entry { range: candidate.range, label: quads.size })
    add_quads(edit quads, edit rps)
    tags.grow_to(quads.size - 1, candidate.range.length + has_more)
    tags.push(candidate.range.length)
    rps.clear()
  }

  RpSet { trie: Trie.new(entries), quads, tags }
}

fn add_quads(edit quads: List<Quad>, edit rps: List<Address>) {
  // Repeated entries would slow every lookup, if they took another quad.
  if rps.size > 4 {
    rps.sort()
    rps.dedup()
  }

  for part in rps.chunks(4) {
    last = part.size - 1
    quads.push([part[0], part[min(1, last)], part[min(2, last)], part[last]])
  }
}

// Returns the candidate that serves the group.
pub inline fn RpSet.lookup(self, group: Address) -> Candidate? {
  claim never allocates
  claim never frees
  tested claim never panics
  claim terminates

  label = @trie.label(group)
  if label == no_range { return none }
  range = Range.around(group, PrefixLength(@tags[label] % has_more))
  Candidate { range, rp: Address.wrap(@best_score(group, label)) }
}

// Returns the highest score in this quad, and in the rest of its range's.
inline fn RpSet.best_score(self, group: Address, first: Int) -> u64 {
  var best: u64 = 0
  for at in first..@quads.size {
    for rp in @quads[at] { best = max(best, score(group, rp)) }
    if @tags[at] < has_more { break }
  }

  best
}

// Puts the hash above the address, so that one comparison applies both tie-breaks.
inline fn score(group: Address, rp: Address) -> u64 {
  claim result == election.hash(group, rp) * (1 << 32) + rp

  (u64(election.hash(group, rp)) << 32) | u64(rp)
}

pub proof fn trie_follows_the_rule(table: [Candidate], group: Address) {
  tested claim election.is_elected(RpSet.new(table).lookup(group), table, group)
}

// The trie of a table, in any order, gives the scan's answer for every group.
pub proof fn trie_agrees_with_scan(table: [Candidate], reordered: [Candidate], group: Address) {
  require is_permutation(table, reordered)

  tested claim RpSet.new(reordered).lookup(group) == election.scan(table, group)
}
