// The rule that picks a group's rendezvous point (RP), and the plain scan that follows it.
import ./ranges { Address, Range }

// An RP that offers to serve a range of groups.
pub data Candidate { range: Range, rp: Address }

// Every router has to get the same value, so changing this would split traffic.
//
// It takes two rounds of folding and multiplying. With less mixing, RPs whose addresses are alike
// get unequal shares of the groups.
pub inline fn hash(group: Address, rp: Address) -> u32 {
  var mixed = (u64(group) << 32) | u64(rp)
  mixed = (mixed ^ (mixed >> 29)) *% 0x9e37_79b9_7f4a_7c15
  mixed = (mixed ^ (mixed >> 32)) *% 0xd6e8_feb8_6659_fd93
  u32(mixed >> 32)
}

// Looks at every candidate, and returns the one that serves the group. This is the plain version,
// which the trie and batch_scan.stet are proved to agree with.
pub fn scan(candidates: [Candidate], group: Address) -> Candidate? {
  claim is_elected(result, candidates, group)

  var best: Candidate? = none
  for candidate in candidates {
    if not candidate.range.contains(group) { continue }
    if best is some(leader) and candidate.rank(group) <= leader.rank(group) { continue }
    best = candidate
  }

  best
}

fn Candidate.rank(self, group: Address) -> (Int, u32, Address) {
  (@range.length, hash(group, @rp), @rp)
}

// The whole rule, as SPEC.md gives it. rp_table.stet adds the marks.
pub spec fn is_elected(answer: Candidate?, candidates: [Candidate], group: Address) -> Bool {
  winner = answer else return every other in candidates { not other.range.covers(group) }
  candidates.has(winner) and winner.range.covers(group) and every other in candidates {
    not (other.range.covers(group) and beats(other, winner, group))
  }
}

pub spec fn beats(a: Candidate, b: Candidate, group: Address) -> Bool {
  if a.range.length != b.range.length { return a.range.length > b.range.length }
  if hash(group, a.rp) != hash(group, b.rp) { return hash(group, a.rp) > hash(group, b.rp) }
  a.rp > b.rp
}

// The rule leaves no choice, so any two routers that follow it agree.
pub proof fn one_answer(a: Candidate?, b: Candidate?, candidates: [Candidate], group: Address) {
  require is_elected(a, candidates, group), is_elected(b, candidates, group)

  claim a == b
}

pub proof fn scan_ignores_order(a: [Candidate], b: [Candidate], group: Address) {
  require is_permutation(a, b)

  claim scan(a, group) == scan(b, group)
}

// Losing a candidate doesn't disturb the groups that it wasn't serving.
pub proof fn only_its_groups_move(candidates: [Candidate], lost: Candidate, group: Address) {
  require scan(candidates, group) != lost

  claim scan(candidates.filter(each => each != lost), group) == scan(candidates, group)

  left = candidates.filter(each => each != lost)
  one_answer(scan(left, group), scan(candidates, group), left, group)
}
