// A table of candidates, arranged so that a trie finds a group's RP.
import ./election { Candidate }
import ./ranges { Address, Range }
import ./trie { Label, Trie }

const no_range = 0

// A group's label is `no_range`, or n if its most specific range is that of leaves[n - 1].
pub type RpSet { trie: Trie, leaves: List<Leaf> }

// The RPs that tie for one range. A lookup always hashes four, and repeats fill any spare places.
// That's quicker than a loop whose length the processor can't predict.
type Leaf { range: Range, four_rps: [Address; 4], more_rps: List<Address> }

// The table has more distinct ranges than the trie has labels.
pub data TooManyRanges {}

pub fn RpSet.new(candidates: [Candidate]) -> RpSet {
  // Wide ranges go first, so that narrower ones overwrite them.
  var widest_first = copy candidates
  widest_first.sort_by_int(candidate => candidate.range.length)
  var set = RpSet { trie: Trie.new(), leaves: [] }
  for candidate in widest_first { set.add(candidate) }
  set
}

// No range that was added before may be narrower than this one.
fn RpSet.add(edit self, candidate: Candidate) {
  label = @trie.label(candidate.range.first)
  if label != no_range and @leaves[label - 1].range == candidate.range {
    @leaves[label - 1].add(candidate.rp)
    return
  }

  new_label = Label.of(@leaves.size + 1) else fail TooManyRanges {}
  @leaves.push(Leaf { range: candidate.range, four_rps: [candidate.rp; 4], more_rps: [] })
  @trie.assign(candidate.range, new_label)
}

// Returns the candidate that serves the group.
pub inline fn RpSet.lookup(self, group: Address) -> Candidate? {
  claim never allocates
  claim never frees

  label = @trie.label(group)
  if label == no_range { return none }
  leaf = @leaves[label - 1]
  Candidate { range: leaf.range, rp: leaf.best_rp(group) }
}

fn Leaf.add(edit self, rp: Address) {
  [a, b, c, pushed_out] = @four_rps
  @four_rps = [rp, a, b, c]
  if not @four_rps.has(pushed_out) { @more_rps.push(pushed_out) }
}

inline fn Leaf.best_rp(self, group: Address) -> Address {
  var best: u64 = 0
  for rp in @four_rps { best = max(best, score(group, rp)) }
  for rp in @more_rps { best = max(best, score(group, rp)) }
  Address.wrap(best)
}

// Puts the hash above the address, so that one comparison applies both tie-breaks.
inline fn score(group: Address, rp: Address) -> u64 {
  (u64(election.hash(group, rp)) << 32) | u64(rp)
}
