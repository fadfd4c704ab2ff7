// A table of candidates, arranged so that a trie finds a group's RP.
must not panic

part proofs/rp_set

import masks
import cpu/simd
import cpu/simd512
import ./batch { Batch, Finder, capacity, no_range }
import ./election { Candidate }
import ./ranges { Address, PrefixLength, Range }
import ./trie { Trie }

// The RPs that tie for a range are kept in fours, or quads, and repeats fill any spare places.
// Always hashing four is quicker than a loop whose length the processor can't predict.
//
// Quad n is `pairs[2 * n]` and the next. A range's quads are in a row, and `is_last` marks the one
// that ends it. Quad 0 is for the groups that no range contains.
pub type RpSet { trie: Trie, pairs: List<u64>, is_last: List<Bool> }
  where pairs.size == 2 * is_last.size and is_last.size >= 1
  claim every group: Address { is_label(@trie.label(group), @is_last) }

// A group's label is 0 if no range contains it. Otherwise it's the first quad of its most specific
// range, times `tag_count`, plus a tag. That's the prefix length, plus `has_more` if there's
// another quad.
const has_more = 64
const tag_count = 128

pub fn RpSet.new(take candidates: List<Candidate>) -> RpSet {
  claim every group: Address {
    election.is_elected(result.lookup(group), old candidates, group)
  }

  // The recursion is four calls deep at most, which `must not panic` checks.
  claim never panics except ["deep recursion"]
  claim terminates

  candidates.sort_by_int(candidate => candidate.range.order())
  var entries = List<trie.Entry>(), pairs: List<u64> = [0, 0], is_last: List<Bool> = [true]
  var rps = List<Address>()

  // Room that's never used costs nothing, whereas growing would leave the smaller lists behind.
  entries.reserve(candidates.size)
  pairs.reserve(2 * candidates.size)
  is_last.reserve(candidates.size)

  // Where the current range's candidates start.
  spec var from = 0
  for at, candidate in candidates {
    invariant from == at or at < candidates.size
    invariant is_one_range(candidates, from, at)
      and rps == candidates[from..at].map(each => each.rp)
    invariant pairs.size == 2 * is_last.size and is_last.last() == true
    invariant are_entries_for(entries, candidates, from)

    // Each entry leads to all the RPs of its range, and to no others.
    invariant every entry in entries { has_range_rps(entry, pairs, is_last, candidates) }

    rps.push(candidate.rp)
    if candidates.get(at + 1)?.range == candidate.range { continue }
    first = is_last.size
    spec (old_entries, old_pairs, old_is_last) = (entries, pairs, is_last)
    proof range_is_complete(candidates, from, at + 1, rps)
    add_quads(edit pairs, edit rps)
    is_last.grow_to(pairs.size / 2 - 1, false)
    is_last.push(true)
    tag = candidate.range.length + if is_last[first] { 0 } else { has_more }
    entries.push(trie.Entry { range: candidate.range, label: first * tag_count + tag })
    rps.clear()
    prove every entry in old_entries { has_range_rps(entry, pairs, is_last, candidates) } by {
      row_survives(old_pairs, old_is_last, pairs, is_last, entry.label / tag_count)
    }

    spec from = at + 1
  }

  set = RpSet { trie: Trie.new(entries), pairs, is_last }
  prove every group: Address { is_label(set.trie.label(group), set.is_last) }
  prove every group: Address { election.is_elected(set.lookup(group), candidates, group) } by {
    narrowest_row_wins(set, entries, candidates, group)
  }

  set
}

fn add_quads(edit pairs: List<u64>, edit rps: List<Address>) {
  proved require rps.size > 0
  claim (old pairs).is_prefix_of(pairs) and pairs.size % 2 == old pairs.size % 2
  claim old pairs.size < pairs.size <= old pairs.size + 2 * old rps.size
  claim every rp: Address { has_rp(pairs[old pairs.size..], rp) == (old rps).has(rp) }

  // Repeated entries would slow every lookup, if they took another quad.
  if rps.size > 4 {
    rps.sort()
    rps.dedup()
  }

  prove every rp: Address { rps.has(rp) == (old rps).has(rp) }
  for quad in 0..rps.size.ceil_div(4) {
    invariant every rp: Address {
      has_rp(pairs[old pairs.size..], rp) == rps[..min(4 * quad, rps.size)].has(rp)
    }

    part = rps[4 * quad..min(4 * quad + 4, rps.size)]
    last = part.size - 1
    spec before = pairs[old pairs.size..]
    pairs.push(pair(part[0], part[min(1, last)]))
    pairs.push(pair(part[min(2, last)], part[last]))
    proof quad_is_added(before, pairs[old pairs.size..], rps[..4 * quad], part)
  }
}

fn pair(high: Address, low: Address) -> u64 { (u64(high) << 32) | u64(low) }

// Returns the candidate that serves the group. The command uses `answer`, which is quicker for
// many.
pub inline fn RpSet.lookup(self, group: Address) -> Candidate? {
  claim never allocates
  claim never frees
  claim never panics
  claim terminates

  label = @trie.label(group)
  if label == 0 { return none }
  range = Range.around(group, PrefixLength(label % has_more))
  Candidate { range, rp: @best_rp(group, label / tag_count) }
}

// Gives each group of the batch the answer that `lookup` would.
pub simd fn RpSet.answer(self, edit batch: Batch) {
  claim batch.count == old batch.count and batch.groups == old batch.groups
  claim every at in 0..batch.count {
    batch.lengths[at] <= no_range and batch.answer(at) == @lookup(batch.groups[at])
  }

  claim never allocates
  claim never frees
  claim never panics
  claim terminates

  simd512.enable()
  simd.enable_gathers()
  var labels = [u64(0); capacity]
  @trie.label_each(batch.groups, batch.count, edit labels)
  prove every at in 0..capacity { is_label(labels[at], @is_last) }

  // Fetching the RPs has a loop to itself, so that many cache misses can be under way at once.
  var firsts = [u64(0); capacity], seconds = [u64(0); capacity]
  pairs = @pairs[..]
  for row in 0..batch.count.ceil_div(8) {
    invariant every i in 0..row * 8 {
      firsts[i] == pairs[labels[i] / tag_count * 2]
        and seconds[i] == pairs[labels[i] / tag_count * 2 + 1]
    }

    invariant every i in 0..row * 8 { batch.lengths[i] == tag_of(labels[i]) }

    at = row * 8
    var positions = [u64(0); 8], first = [u64(0); 8], second = [u64(0); 8]
    for k in 0..8 { positions[k] = labels[at + k] / tag_count * 2 }
    for k in 0..8 { first[k] = pairs[Int(positions[k])] }
    for k in 0..8 { second[k] = pairs[Int(positions[k] + 1)] }
    for k in 0..8 { (firsts[at + k], seconds[at + k]) = (first[k], second[k]) }
    for k in 0..8 {
      label = labels[at + k]
      batch.lengths[at + k] = u8(if label == 0 { no_range } else { label % tag_count })
    }
  }

  for at in 0..batch.count {
    invariant every i in 0..at {
      batch.rps[i] == low(best_score(batch.groups[i], firsts[i], seconds[i]))
    }

    batch.rps[at] = Address.wrap(best_score(batch.groups[at], firsts[at], seconds[at]))
  }

  prove every i in 0..batch.count { @is_begun(batch, i, labels[i]) } by {
    first_quad_begins(self, batch, i, labels[i])
  }

  // The few ranges that have more than four RPs are finished one group at a time.
  for block in 0..batch.count.ceil_div(64) {
    invariant every i in 0..batch.count { @is_begun(batch, i, labels[i]) }
    invariant every i in 0..min(64 * block, batch.count) { batch.lengths[i] < has_more }

    start = 64 * block
    var crowded = masks.bitmask_x64(k => batch.lengths[start + k] >= has_more)
    while crowded != 0 {
      invariant every i in 0..batch.count { @is_begun(batch, i, labels[i]) }
      invariant every i in 0..min(start, batch.count) { batch.lengths[i] < has_more }
      invariant every i in start..start + 64 {
        if has_bit(crowded, i - start) {
          batch.lengths[i] >= has_more
        } else {
          i >= batch.count or batch.lengths[i] < has_more
        }
      }

      at = start + masks.first_set_bit(crowded)
      crowded = masks.clear_first_set_bit(crowded)
      batch.lengths[at] -= has_more
      batch.rps[at] = @best_rp(batch.groups[at], Int(labels[at] / tag_count))
    }
  }

  prove every at in 0..batch.count {
    batch.lengths[at] <= no_range and batch.answer(at) == @lookup(batch.groups[at])
  } by {
    begun_is_answered(self, batch, at)
  }
}

pub RpSet is Finder {
  spec fn answer_for(self, group: Address) -> Candidate? { @lookup(group) }

  fn find(self, edit batch: Batch) {
    claim never allocates
    claim never frees

    @answer(edit batch)
  }
}

// Returns the winner among this quad and the rest of its range's.
inline fn RpSet.best_rp(self, group: Address, first: Int) -> Address {
  proved require 0 <= first < @is_last.size
  claim is_best(result, row(@pairs, @is_last, first), group)

  var best: u64 = 0
  for at in first..@is_last.size {
    invariant at <= row_end(@is_last, first)
      and (at < row_end(@is_last, first) or at == @is_last.size)

    proof quad_is_scored(best, @pairs, first, at, group)
    best = max(best, best_score(group, @pairs[2 * at], @pairs[2 * at + 1]))
    if @is_last[at] { break }
  }

  proof best_score_has_best_rp(best, row(@pairs, @is_last, first), group)
  Address.wrap(best)
}

inline fn best_score(group: Address, first: u64, second: u64) -> u64 {
  max(
    max(score(group, Address(first >> 32)), score(group, Address.wrap(first))),
    max(score(group, Address(second >> 32)), score(group, Address.wrap(second))),
  )
}

// Puts the hash above the address, so that one comparison applies both tie-breaks.
inline fn score(group: Address, rp: Address) -> u64 {
  claim result == election.hash(group, rp) * (1 << 32) + rp

  (u64(election.hash(group, rp)) << 32) | u64(rp)
}

// The trie of a table, in any order, gives the scan's answer for every group.
pub proof fn trie_agrees_with_scan(table: [Candidate], reordered: [Candidate], group: Address) {
  require is_permutation(table, reordered)

  claim RpSet.new(reordered).lookup(group) == election.scan(table, group)
}

// So does `answer`, which the command calls, for every group of a batch.
pub proof fn batches_agree_with_scan(
  table: [Candidate],
  reordered: [Candidate],
  batch: Batch,
  at: Size,
) {
  require is_permutation(table, reordered), at < batch.count

  claim answered(reordered, batch).answer(at) == election.scan(table, batch.groups[at])

  trie_agrees_with_scan(table, reordered, batch.groups[at])
}

fn answered(table: [Candidate], take batch: Batch) -> Batch {
  RpSet.new(table).answer(edit batch)
  batch
}
