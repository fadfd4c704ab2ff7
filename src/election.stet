// How a group's rendezvous point (RP) is elected among candidates, and the plain scan that does it.
//
// Candidates have no marks. The rule for a user's table is in rp_table.stet.
import ./ranges { Address, Range }

// An RP that offers to serve a range of groups.
pub data Candidate { range: Range, rp: Address }

// Every router has to get the same value, so changing this would split traffic.
//
// It takes two rounds of folding and multiplying. With less mixing, RPs whose addresses are alike
// get unequal shares of the groups.
pub inline fn hash(group: Address, rp: Address) -> u32 {
  var mixed = (u64(group) << 32) | u64(rp)
  mixed = (mixed ^ (mixed >> 29)) *% 0x9e37_79b9_7f4a_7c15
  mixed = (mixed ^ (mixed >> 32)) *% 0xd6e8_feb8_6659_fd93
  u32(mixed >> 32)
}

// Looks at every candidate, and returns the one that serves the group. This is the plain version,
// which the trie and batch_scan.stet are proved to agree with.
pub fn scan(candidates: [Candidate], group: Address) -> Candidate? {
  claim is_elected(result, candidates, group)

  // An election leaves no choice, so any code that elects a candidate has this answer.
  claim every answer: Candidate? {
    if is_elected(answer, candidates, group) { answer == result }
  }

  var best: Candidate? = none
  for candidate in candidates {
    if not candidate.range.contains(group) { continue }
    if best is some(leader) and candidate.rank(group) <= leader.rank(group) { continue }
    best = candidate
  }

  best
}

fn Candidate.rank(self, group: Address) -> (Int, u32, Address) {
  (@range.length, hash(group, @rp), @rp)
}

// The winner contains the group, and no other candidate that does beats it.
pub spec fn is_elected(answer: Candidate?, candidates: [Candidate], group: Address) -> Bool {
  winner = answer else return every other in candidates { not other.range.covers(group) }
  candidates.has(winner) and winner.range.covers(group) and every other in candidates {
    not (other.range.covers(group) and beats(other, winner, group))
  }
}

pub spec fn beats(a: Candidate, b: Candidate, group: Address) -> Bool {
  if a.range.length != b.range.length { return a.range.length > b.range.length }
  if hash(group, a.rp) != hash(group, b.rp) { return hash(group, a.rp) > hash(group, b.rp) }
  a.rp > b.rp
}

// Only the candidates that contain a group have any say in its answer, and their order has none.
pub proof fn same_entries_agree(a: [Candidate], b: [Candidate], group: Address) {
  require every entry in a { b.has(entry) or not entry.range.covers(group) }
  require every entry in b { a.has(entry) or not entry.range.covers(group) }
  claim scan(a, group) == scan(b, group)
}
