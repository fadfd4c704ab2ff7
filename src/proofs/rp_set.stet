// What an RpSet's lists hold, and why its best score is the rule's winner.
part of rp_set

// Returns the position just past the last quad of the range that this quad is in.
spec fn row_end(is_last: [Bool], quad: Int) -> Int {
  require 0 <= quad < is_last.size
  decreases is_last.size - quad
  claim quad < result <= is_last.size and (result == is_last.size or is_last[result - 1])
  claim every other in quad..result - 1 { not is_last[other] }

  if is_last[quad] or quad + 1 == is_last.size { quad + 1 } else { row_end(is_last, quad + 1) }
}

// Returns the pairs of the range that starts with this quad.
spec fn row(pairs: [u64], is_last: [Bool], first: Int) -> [u64] {
  require 0 <= first < is_last.size, pairs.size == 2 * is_last.size

  pairs[2 * first..2 * row_end(is_last, first)]
}

spec fn high(both: u64) -> Address { Address(both >> 32) }
spec fn low(both: u64) -> Address { Address.wrap(both) }

spec fn has_rp(pairs: [u64], rp: Address) -> Bool {
  any both in pairs { high(both) == rp or low(both) == rp }
}

spec fn is_label(label: Int, is_last: [Bool]) -> Bool {
  0 <= label
    and label / tag_count < is_last.size
    and label % has_more <= 32
    and (label == 0 or label % tag_count >= has_more or is_last[label / tag_count])
}

// The entry's label has its prefix length, and leads to the RPs of just that range's candidates.
spec fn has_range_rps(
  entry: trie.Entry,
  pairs: [u64],
  is_last: [Bool],
  candidates: [Candidate],
) -> Bool {
  entry.label != 0
    and is_label(entry.label, is_last)
    and entry.label % has_more == entry.range.length
    and pairs.size == 2 * is_last.size
    and every rp: Address {
      has_rp(row(pairs, is_last, entry.label / tag_count), rp)
        == candidates.has(Candidate { range: entry.range, rp })
    }
}

spec fn is_sorted(candidates: [Candidate]) -> Bool {
  every j in 0..candidates.size {
    every i in 0..j { candidates[i].range.order() <= candidates[j].range.order() }
  }
}

// A new range starts at `from`, and lasts at least as far as the candidate at `to`.
spec fn is_one_range(candidates: [Candidate], from: Int, to: Int) -> Bool {
  0 <= from <= to <= candidates.size
    and (from == candidates.size
      or (from == 0 or candidates[from - 1].range != candidates[from].range)
        and every i in from..min(to + 1, candidates.size) {
          candidates[i].range == candidates[from].range
        })
}

// The entries are in order, and the first `count` candidates have their ranges among them.
spec fn are_entries_for(entries: [trie.Entry], candidates: [Candidate], count: Int) -> Bool {
  0 <= count <= candidates.size
    and (every i in 1..entries.size { entries[i - 1].range.order() < entries[i].range.order() })
    and (entries.size == 0
      or count > 0 and entries[entries.size - 1].range == candidates[count - 1].range)
    and every i in 0..count {
      any entry in entries { entry.range == candidates[i].range }
    }
}

spec fn is_best_score(best: u64, pairs: [u64], group: Address) -> Bool {
  has_rp(pairs, low(best)) and best == score(group, low(best)) and every both in pairs {
    score(group, high(both)) <= best and score(group, low(both)) <= best
  }
}

spec fn is_best(rp: Address, pairs: [u64], group: Address) -> Bool {
  has_rp(pairs, rp) and every other: Address {
    if has_rp(pairs, other) { score(group, other) <= score(group, rp) }
  }
}

spec fn tag_of(label: Int) -> Int {
  if label == 0 { no_range } else { label % tag_count }
}

// The group has its answer, unless its length is still marked `has_more`.
spec fn RpSet.is_begun(self, batch: Batch, at: Int, label: Int) -> Bool {
  0 <= at < capacity
    and is_label(label, @is_last)
    and if batch.lengths[at] >= has_more {
      batch.lengths[at] == label % tag_count
    } else if label == 0 {
      batch.lengths[at] == no_range
    } else {
      batch.lengths[at] == label % has_more
        and is_best(batch.rps[at], row(@pairs, @is_last, label / tag_count), batch.groups[at])
    }
}

proof fn range_is_complete(candidates: [Candidate], from: Int, to: Int, rps: [Address]) {
  require is_sorted(candidates),
    from < to <= candidates.size,
    is_one_range(candidates, from, to - 1)
  require to == candidates.size or candidates[to].range != candidates[from].range
  require rps == candidates[from..to].map(each => each.rp)

  spec range = candidates[from].range
  claim every rp: Address { rps.has(rp) == candidates.has(Candidate { range, rp }) }
}

proof fn row_survives(
  old_pairs: [u64],
  old_is_last: [Bool],
  pairs: [u64],
  is_last: [Bool],
  first: Int,
) {
  require old_pairs.is_prefix_of(pairs),
    old_is_last.is_prefix_of(is_last),
    old_is_last.last() == true
  require old_pairs.size == 2 * old_is_last.size, pairs.size == 2 * is_last.size
  require 0 <= first < old_is_last.size
  claim row(pairs, is_last, first) == row(old_pairs, old_is_last, first)
}

proof fn quad_is_added(before: [u64], pairs: [u64], rps: [Address], part: [Address]) {
  spec last = part.size - 1

  require 0 <= last < 4, every rp: Address { has_rp(before, rp) == rps.has(rp) }
  require pairs
    == before + [pair(part[0], part[min(1, last)]), pair(part[min(2, last)], part[last])]

  claim every rp: Address { has_rp(pairs, rp) == (rps + part).has(rp) }

  (first, second) = (pairs[before.size], pairs[before.size + 1])
  prove high(first) == part[0] and low(first) == part[min(1, last)]
}

proof fn quad_is_scored(best: u64, pairs: [u64], first: Int, at: Int, group: Address) {
  require 0 <= first <= at, 2 * at + 2 <= pairs.size
  require if at == first { best == 0 } else { is_best_score(best, pairs[2 * first..2 * at], group) }
  claim is_best_score(
    max(best, best_score(group, pairs[2 * at], pairs[2 * at + 1])),
    pairs[2 * first..2 * at + 2],
    group,
  )

  prove every rp: Address { low(score(group, rp)) == rp }
}

proof fn best_score_has_best_rp(best: u64, pairs: [u64], group: Address) {
  require is_best_score(best, pairs, group)
  claim is_best(low(best), pairs, group)
}

proof fn first_quad_begins(set: RpSet, batch: Batch, at: Int, label: Int) {
  spec first = label / tag_count

  require 0 <= at < capacity, is_label(label, set.is_last), batch.lengths[at] == tag_of(label)
  require batch.rps[at]
    == low(best_score(batch.groups[at], set.pairs[first * 2], set.pairs[first * 2 + 1]))

  claim set.is_begun(batch, at, label)

  quad_is_scored(0, set.pairs, first, first, batch.groups[at])
}

proof fn begun_is_answered(set: RpSet, batch: Batch, at: Int) {
  require 0 <= at < batch.count, batch.lengths[at] < has_more

  spec group = batch.groups[at]
  spec label = set.trie.label(group)

  require set.is_begun(batch, at, label)

  claim batch.lengths[at] <= no_range and batch.answer(at) == set.lookup(group)
}

proof fn narrowest_row_wins(
  set: RpSet,
  entries: [trie.Entry],
  candidates: [Candidate],
  group: Address,
) {
  require are_entries_for(entries, candidates, candidates.size)
  require every entry in entries { has_range_rps(entry, set.pairs, set.is_last, candidates) }
  require trie.is_right_label(set.trie.label(group), entries, group)
  claim election.is_elected(set.lookup(group), candidates, group)

  label = set.trie.label(group)
  if entries.first_where(
    entry => label == entry.label and trie.is_narrowest(entry.range, entries, group)
  ) is some(entry) {
    rp = set.best_rp(group, label / tag_count)
    winner = Candidate { range: entry.range, rp }
    prove Range.around(group, entry.range.length).covers(group)
    ranges.equal_lengths_dont_overlap(Range.around(group, entry.range.length), entry.range, group)
    prove set.lookup(group) == winner
    prove candidates.has(winner)
    prove every other in candidates {
      not (other.range.covers(group) and election.beats(other, winner, group))
    } by {
      ranges.equal_lengths_dont_overlap(other.range, entry.range, group)
      if other.range == entry.range {
        prove has_rp(row(set.pairs, set.is_last, label / tag_count), other.rp)
      }
    }
  }
}
