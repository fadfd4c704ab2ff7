import random
import ./helpers { candidates_nearby, nearby, sample_group, tied_offers }

fn in_batches(set: RpSet, groups: [Address]) -> List<Candidate?> {
  var answers = List<Candidate?>()
  for part in groups.chunks(capacity) {
    var batch = Batch.of(part)
    set.answer(edit batch)
    for at in 0..part.size { answers.push(batch.answer(at)) }
  }

  answers
}

test "an empty table serves no group" (group: Address) {
  expect RpSet.new([]).lookup(group) is none
}

test "a tie in the hash goes to the highest address" {
  (low, high) = tied_offers()
  expect election.hash(sample_group, low.rp) == election.hash(sample_group, high.rp)
  expect RpSet.new(each([low, high], [high, low])).lookup(sample_group) == high
}

test "every RP of a range gets its groups, however many there are" {
  range = Range { first: 0xef01_0200, length: 24 }
  tied = List.filled_by(each(1..=9), i => Candidate { range, rp: Address(i) })
  set = RpSet.new(tied + tied[..1])
  groups = List.filled_by(256, i => Address(range.first + i))
  answers = groups.map(group => set.lookup(group))
  expect answers == groups.map(group => election.scan(tied, group))
  expect in_batches(set, groups) == answers
  expect tied.all(candidate => answers.has(candidate))
}

test "an entry that's repeated takes no more room" {
  entry = Candidate { range: Range { first: 0xef01_0200, length: 24 }, rp: 1 }
  expect RpSet.new(List.filled(100, entry)).pairs == RpSet.new([entry]).pairs
}

test "the trie agrees with the scan, in any order" (
  base: Address,
  entries: List<(u8, PrefixLength, Address)>,
  seed: u8,
) {
  (candidates, groups) = (candidates_nearby(base, entries), nearby(base))
  var shuffled = copy candidates, rng = random.new(seed)
  rng.shuffle(edit shuffled)
  set = RpSet.new(shuffled)
  expected = groups.map(group => election.scan(candidates, group))
  expect groups.map(group => set.lookup(group)) == expected
  expect in_batches(set, groups) == expected
}
