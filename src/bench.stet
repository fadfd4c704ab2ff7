// Checks the trie against the scan, and times them, on the same random groups.
//
// The groups are taken in rounds. Each way answers a round's groups once, and that one pass is both
// timed and compared. timing.run would go through them all at least seven times, so only its report
// is used.
//
// The report weighs all rounds alike, so they all have as many groups. When the groups run out,
// they start again from the first.
import cores
import random
import ./answer_format
import ./batch { Batch, capacity, no_range }
import ./batch_scan { Columns }
import ./election { Candidate }
import ./notation
import ./ranges { Address, multicast }
import ./rp_set { RpSet }

const round_size = 32 * capacity
const min_rounds = 16

pub data Disagreement { group: Address, by_trie: Candidate?, by_scan: Candidate? }

// How many of the groups have an RP, and for each round, the nanoseconds that a group took.
pub data Results { served: Int = 0, scan_times: List<F64> = [], trie_times: List<F64> = [] }

// `taken` is how many groups the rounds have had so far, counting any that were used again.
type Draws { rng: random.Rng, taken: Size = 0 }

// The first `fresh` of its groups are being used for the first time.
type Round { groups: List<Address>, fresh: Size }

// Fails at the first group that gets two different answers.
pub fn run(set: RpSet, candidates: [Candidate], count: Size, seed: Int) -> Results {
  require count >= 1

  columns = Columns.new(candidates)
  (results, _) = cores.fold_stream(
    Draws { rng: random.new(seed) },
    (edit draws) => draws.next_round(candidates, count, seed),
    :in_order,
    Results {},
    (take round) => play(round, set, columns),
    (edit total, take part) => {
      total.served += part.served
      total.scan_times.extend(part.scan_times)
      total.trie_times.extend(part.trie_times)
    },
  )

  results
}

pub fn Disagreement.message(self) -> LogLine {
  group = notation.address_text(@group)
  by_trie = answer_format.answer_text(@by_trie)
  by_scan = answer_format.answer_text(@by_scan)
  "for {group}, the trie answers {by_trie} but the scan answers {by_scan}"
}

fn Draws.next_round(edit self, candidates: [Candidate], count: Size, seed: Int) -> Round? {
  size = min(count, round_size)
  if @taken >= max(count, min_rounds * size) { return none }

  // A round has no more than `count` groups, so they run out at most once in it.
  var groups = List.filled(size, Address(0))
  left = count - @taken % count
  draw_groups(candidates, edit @rng, edit groups[..min(left, size)])
  if left <= size {
    @rng = random.new(seed)
    draw_groups(candidates, edit @rng, edit groups[left..])
  }

  fresh = (count - @taken).clamp(0, size)
  @taken += size
  Round { groups, fresh }
}

// Uniform groups would seldom land in a narrow range. So half come from inside the candidates'
// ranges, a quarter from their edges, and a quarter from anywhere in the multicast block.
// An edge may be just outside its range, and the last address and the first count as neighbors.
simd fn draw_groups(candidates: [Candidate], edit rng: random.Rng, edit groups: [Address]) {
  for edit group in groups {
    range = rng.choice(candidates)?.range else multicast
    size = ranges.size_of(range.length)

    // The kind of group picks from arrays, since a branch on it would be mispredicted.
    kind = rng.below(4)
    pick = rng.below([ranges.size_of(multicast.length), 4, size, size][kind])
    inside = range.first + pick
    edge = range.first + edge_offset(size, pick)
    group = Address.wrap([multicast.first + pick, edge, inside, inside][kind])
  }
}

// Returns how far an edge is from the first address of a range of this size.
inline fn edge_offset(size: Int, pick: Size) -> Int {
  (just_before, first, last, just_after) = (-1, 0, size - 1, size)
  [just_before, first, last, just_after][pick % 4]
}

fn play(round: Round, set: RpSet, columns: Columns) -> Results {
  var by_scan = round.groups.chunks(capacity).map(groups => Batch.of(groups))
  var by_trie = copy by_scan
  scan_time = time_per_group(edit by_scan, (edit batch) => columns.scan(edit batch))
  trie_time = time_per_group(edit by_trie, (edit batch) => set.answer(edit batch))
  for at, batch in by_trie { compare(batch, by_scan[at]) }

  lengths = by_trie.flat_map(batch => batch.lengths[..batch.count])
  served = lengths[..round.fresh].count(length => length != no_range)
  Results { served, scan_times: [scan_time], trie_times: [trie_time] }
}

fn time_per_group(edit batches: [Batch], find: fn(edit Batch)) -> F64 {
  start = FineClock.nanos()
  for edit batch in batches { find(edit batch) }
  F64(FineClock.nanos() - start) / F64(batches.sum(batch => batch.count))
}

fn compare(by_trie: Batch, by_scan: Batch) {
  count = by_trie.count
  lengths = by_trie.lengths[..count]
  if lengths != by_scan.lengths[..count] or by_trie.rps[..count] != by_scan.rps[..count] {
    for at in 0..count {
      if by_trie.answer(at) == by_scan.answer(at) { continue }
      group = by_trie.groups[at]
      fail Disagreement { group, by_trie: by_trie.answer(at), by_scan: by_scan.answer(at) }
    }
  }
}
