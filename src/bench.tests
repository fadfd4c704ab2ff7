import extra/timing
import ./helpers { set_answer }
import ./ranges { Range }

const narrow = Candidate { range: Range { first: 0xef01_0204, length: 30 }, rp: 1 }

fn drawn(candidates: [Candidate], count: Size, seed: Int) -> List<Address> {
  var rng = random.new(seed), groups = List.filled(count, Address(0))
  draw_groups(candidates, edit rng, edit groups)
  groups
}

// The plain version of the draw.
fn drawn_plainly(candidates: [Candidate], count: Size, seed: Int) -> List<Address> {
  var rng = random.new(seed)
  List.filled_by(count, _ => {
    range = rng.choice(candidates)?.range else multicast
    (start, size) = (Int(range.first), ranges.size_of(range.length))
    Address.wrap(match rng.below(4) {
      0 => multicast.first + rng.below(ranges.size_of(multicast.length))
      1 => [start - 1, start, start + size - 1, start + size][rng.below(4)]
      else => start + rng.below(size)
    })
  })
}

test "the groups reach all of a narrow range, its neighbors and the rest of the block" {
  groups = drawn([narrow], 1000, 1)
  expect groups.size == 1000 and groups.all(group => multicast.contains(group))
  for group in 0xef01_0203..=0xef01_0208 { expect groups.has(Address(group)) }
  expect 200 <= groups.count(group => not 0xef01_0203 <= group <= 0xef01_0208) <= 300
}

test "the seed decides the groups, for any table" (candidates: List<Candidate>, seed: Int) {
  groups = drawn(candidates, 100, seed)
  expect groups == drawn(candidates, 100, seed)
  expect groups == drawn_plainly(candidates, 100, seed)
  expect groups != drawn(candidates, 100, seed ^ 1)
}

test "a run counts each group that has an RP once, however many rounds it takes" {
  count = each(1, 300, round_size + 1, min_rounds * round_size + 1)
  results = run(RpSet.new([narrow]), [narrow], count, 7)
  expect results.served
    == drawn_plainly([narrow], count, 7).count(group => narrow.range.contains(group))
  expect results.scan_times.size >= min_rounds and results.trie_times.size >= min_rounds
}

// Every pass that's timed takes as long, so a figure depends only on how many groups share it.
shared type SteadyClock { now: u32 = 0 }

SteadyClock is FineClock {
  fn nanos(edit self) -> Int {
    @now += 10_000
    @now
  }
}

// Returns the times of the scan and the trie.
fn timed(count: Size) -> [timing.Case; 2] {
  cores.at_most(1)  // Otherwise another round could move the clock during a pass.
  results = with FineClock = SteadyClock {} { run(RpSet.new([narrow]), [narrow], count, 1) }
  [
    timing.Case { name: "scan", samples_ns: results.scan_times },
    timing.Case { name: "trie", samples_ns: results.trie_times },
  ]
}

test "a few groups past a whole round change neither the times nor their spread" {
  for case in timed(each(4096, 4097, 4100, 8193)) {
    expect case.median() == 10_000.0 / 4096.0 and case.relative_spread() == 0.0
  }
}

// Counts are drawn in parts, so that many are close to a whole number of rounds or batches.
data CountParts { rounds: u8, batches: u8, groups: i8 }

fn CountParts.total(self) -> Size {
  max(1, @rounds % (min_rounds + 2) * round_size + @batches % 32 * capacity + @groups)
}

test "every round's figure is shared by as many groups, whatever the count" (parts: CountParts) {
  count = parts.total()
  for case in timed(count) {
    expect case.samples_ns.size >= min_rounds
    expect case.samples_ns.all(time => time == 10_000.0 / F64(min(count, 4096)))
  }
}

test "a run counts each group once, and compares it, whatever the count" (
  parts: CountParts,
  from_end: u32,
  seed: Int,
) {
  groups = drawn_plainly([narrow], parts.total(), seed)
  expect run(RpSet.new([narrow]), [narrow], groups.size, seed).served
    == groups.count(group => narrow.range.contains(group))

  // This trie is wrong about just one group.
  group = groups[groups.size - 1 - from_end % groups.size]
  wrong = RpSet.new([narrow, Candidate { range: Range.around(group, 32), rp: 2 }])
  expect run(wrong, [narrow], groups.size, seed) fails Disagreement { group, .. }
}

test "a run stops at the first group that the trie answers differently" {
  first = drawn_plainly([narrow], 100, 1).first_where(group => narrow.range.contains(group))
  by_trie: Candidate? = each(Candidate { ..narrow, rp: 2 }, none)
  set = RpSet.new(if by_trie is some(wrong) { [wrong] } else { [] })
  _ = run(set, [narrow], 2 * round_size, 1) catch found {
    expect found.group == first and found.by_trie == by_trie and found.by_scan == narrow
    return
  }

  panic("it should have failed")
}

test "a comparison notices a different range with the same RP" {
  var by_trie = Batch.of([0, narrow.range.first]), by_scan = Batch.of([0, narrow.range.first])
  set_answer(edit by_scan, 1, narrow)
  set_answer(edit by_trie, 1, Candidate { ..narrow, range: Range.around(narrow.range.first, 31) })
  expect compare(by_trie, by_scan) fails Disagreement { group: 0xef01_0204, .. }
}
