// A table of candidates, arranged so that a trie finds a group's RP.
import ./election { Candidate }
import ./ranges { Address, Range }
import ./trie { Label, Trie }

const no_range = 0

// A group's label is `no_range`, or n if its most specific range is that of leaves[n - 1].
// `added` has the candidates that the set was built from.
pub type RpSet { trie: Trie, leaves: List<Leaf>, added: ProofOnly<List<Candidate>> }
  // Each range has one leaf, with all of that range's RPs and no others.
  claim every j in 0..@leaves.size {
    every i in 0..j { @leaves[i].range != @leaves[j].range }
  }
  claim every leaf in @leaves {
    every rp: Address {
      leaf.has(rp) == @added.has(Candidate { range: leaf.range, rp })
    }
  }
  claim every group: Address {
    is_right_label(@trie.label_of(group), @leaves, @added, group)
  }

spec fn is_right_label(label: Int, leaves: [Leaf], added: [Candidate], group: Address) -> Bool {
  if label == no_range {
    return every other in added { not other.range.covers(group) }
  }

  leaf = leaves.get(label - 1) else return false
  leaf.range.covers(group) and every other in added {
    not other.range.covers(group) or other.range.length <= leaf.range.length
  }
}

// The RPs that tie for one range. A lookup always hashes four, and repeats fill any spare places.
// That's quicker than a loop whose length the processor can't predict.
type Leaf { range: Range, four_rps: [Address; 4], more_rps: List<Address> }

spec fn Leaf.has(self, rp: Address) -> Bool { @four_rps.has(rp) or @more_rps.has(rp) }

// The table has more distinct ranges than the trie has labels.
pub data TooManyRanges {}

pub fn RpSet.new(candidates: [Candidate]) -> RpSet {
  claim if candidates.size < 1 << 31 { succeeds }
  claim if succeeds { is_permutation(result.added, candidates) }

  // Wide ranges go first, so that narrower ones overwrite them.
  var widest_first = copy candidates
  widest_first.sort_by_int(candidate => candidate.range.length)
  var set = RpSet { trie: Trie.new(), leaves: [], added: proof_only([]) }
  for done, candidate in widest_first {
    invariant set.added == widest_first[..done] and set.leaves.size <= done

    set.add(candidate)
  }

  set
}

fn RpSet.add(edit self, candidate: Candidate) {
  proved require every earlier in @added { earlier.range.length <= candidate.range.length }
  claim if old @leaves.size + 1 < 1 << 31 { succeeds }
  claim if succeeds {
    @added == old @added + [candidate] and @leaves.size <= old @leaves.size + 1
  }

  label = @trie.label(candidate.range.first)
  if label != no_range and @leaves[label - 1].range == candidate.range {
    @leaves[label - 1].add(candidate.rp)
  } else {
    // No narrower range hides this one, so the trie would have found its leaf if it had one.
    prove every earlier in @added { earlier.range != candidate.range } by {
      prove is_right_label(label, @leaves, @added, candidate.range.first)
      if label != no_range {
        spec found = @leaves[label - 1]
        ranges.equal_lengths_dont_overlap(found.range, candidate.range, candidate.range.first)
      }
    }

    prove every leaf in @leaves { leaf.range != candidate.range } by {
      prove @added.has(Candidate { range: leaf.range, rp: leaf.four_rps[0] })
    }

    new_label = Label.of(@leaves.size + 1) else fail TooManyRanges {}
    @leaves.push(Leaf { range: candidate.range, four_rps: [candidate.rp; 4], more_rps: [] })
    @trie.assign(candidate.range, new_label)
  }

  @added = proof_only(@added + [candidate])
}

// Returns the candidate that serves the group.
pub inline fn RpSet.lookup(self, group: Address) -> Candidate? {
  claim election.is_elected(result, @added, group)
  claim never allocates
  claim never frees
  claim never panics
  claim terminates

  label = @trie.label(group)
  if label == no_range { return none }
  leaf = @leaves[label - 1]
  Candidate { range: leaf.range, rp: leaf.best_rp(group) }
}

fn Leaf.add(edit self, rp: Address) {
  claim @range == old @range
  claim every other: Address { @has(other) == (other == rp or (old self).has(other)) }

  [a, b, c, pushed_out] = @four_rps
  @four_rps = [rp, a, b, c]
  if not @four_rps.has(pushed_out) { @more_rps.push(pushed_out) }
}

inline fn Leaf.best_rp(self, group: Address) -> Address {
  claim @has(result)
  claim every rp: Address { not @has(rp) or score(group, rp) <= score(group, result) }

  var best: u64 = 0
  for rp in @four_rps { best = max(best, score(group, rp)) }
  for rp in @more_rps { best = max(best, score(group, rp)) }
  Address.wrap(best)
}

// Puts the hash above the address, so that one comparison applies both tie-breaks.
inline fn score(group: Address, rp: Address) -> u64 {
  claim result == election.hash(group, rp) * (1 << 32) + rp

  (u64(election.hash(group, rp)) << 32) | u64(rp)
}

// The trie of a table, in any order, gives the scan's answer for every group.
pub proof fn trie_agrees_with_scan(table: [Candidate], reordered: [Candidate], group: Address) {
  require is_permutation(table, reordered)

  claim if RpSet.new(reordered) returns set { set.lookup(group) == election.scan(table, group) }
}
