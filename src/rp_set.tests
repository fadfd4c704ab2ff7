import random
import ./ranges { PrefixLength }

fn in_batches(set: RpSet, groups: [Address]) -> List<Candidate?> {
  var answers = List<Candidate?>()
  for part in groups.chunks(capacity) {
    var batch = Batch.of(part)
    set.answer(edit batch)
    for at in 0..part.size { answers.push(batch.answer(at)) }
  }

  answers
}

test "an empty table serves no group" (group: Address) {
  expect RpSet.new([]).lookup(group) is none
}

test "a tie in the hash goes to the highest address" {
  group: Address = 0xef01_0203
  low = Candidate { range: Range.around(group, 16), rp: 0x0a00_8720 }
  high = Candidate { ..low, rp: 0x0a00_97ac }
  expect election.hash(group, low.rp) == election.hash(group, high.rp)
  expect RpSet.new(each([low, high], [high, low])).lookup(group) == high
}

test "every RP of a range gets its groups, however many there are" {
  range = Range { first: 0xef01_0200, length: 24 }
  tied = List.filled_by(each(1..=9), i => Candidate { range, rp: Address(i) })
  set = RpSet.new(tied + tied[..1])
  groups = List.filled_by(256, i => Address(range.first + i))
  answers = groups.map(group => set.lookup(group))
  expect answers == groups.map(group => election.scan(tied, group))
  expect in_batches(set, groups) == answers
  expect tied.all(candidate => answers.has(candidate))
}

test "an entry that's repeated takes no more room" {
  entry = Candidate { range: Range { first: 0xef01_0200, length: 24 }, rp: 1 }
  expect RpSet.new(List.filled(100, entry)).pairs == RpSet.new([entry]).pairs
}

// Each address is one bit away from `base`, so the ranges nest and tie.
test "the trie agrees with the scan, in any order" (
  base: Address,
  entries: List<(u8, PrefixLength, Address)>,
  seed: u8,
) {
  nearby = List.filled_by(33, bit => base ^ Address.wrap(1 << bit))
  candidates = entries.map(((pick, length, rp)) => {
    Candidate { range: Range.around(nearby[Int(pick) % nearby.size], length), rp }
  })

  var shuffled = copy candidates, rng = random.new(seed)
  rng.shuffle(edit shuffled)
  set = RpSet.new(shuffled)
  expected = nearby.map(group => election.scan(candidates, group))
  expect nearby.map(group => set.lookup(group)) == expected
  expect in_batches(set, nearby) == expected
}
