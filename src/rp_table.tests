import ./helpers { offer, sample_group }
import ./ranges { PrefixLength, Range }

fn candidates_of(lines: [(Candidate, Bool)]) -> List<Candidate> {
  var table = Table.new()
  for (entry, is_preferred) in lines { table.add(entry, is_preferred) }
  table.into_candidates()
}

test "a table with no marks keeps every entry, in order" (entries: List<Candidate>) {
  expect candidates_of(entries.map(entry => (entry, false))) == entries
}

test "a mark leaves out the unmarked entries of its range, before it or after it" {
  [a, b, c, d] = [offer(16, 1), offer(16, 2), offer(16, 3), offer(16, 4)]
  expect candidates_of([(a, false), (b, true), (c, false), (d, true)]) == [b, d]
}

test "a mark leaves wider, narrower and neighboring ranges alone" {
  marked = offer(16, 1)
  neighbor = Candidate { range: Range { first: 0xef02_0000, length: 16 }, rp: 2 }
  other = each(offer(8, 2), offer(17, 2), offer(24, 2), neighbor)
  expect candidates_of([(marked, true), (other, false)]) == [marked, other]
}

test "an entry that's written both ways is marked, but its RP isn't in other ranges" {
  [a, b, wide_a, wide_b] = [offer(16, 1), offer(16, 2), offer(8, 1), offer(8, 2)]
  expect candidates_of([(a, false), (b, false), (a, true), (wide_a, false), (wide_b, true)])
    == [a, a, wide_b]
}

test "the most specific range wins, then a mark, then the hash" (drawn: List<(u8, u8, Bool)>) {
  lines = drawn.map(((bits, rp, is_preferred)) => {
    (offer(PrefixLength(32 - bits % 3), Address(rp % 5)), is_preferred)
  })

  best = lines.max_by(((entry, is_preferred)) => {
    (entry.range.length, is_preferred, election.hash(sample_group, entry.rp), entry.rp)
  })

  expect election.scan(candidates_of(lines), sample_group) == best.map(line => line.0)
}
