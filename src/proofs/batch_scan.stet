// How far the scan has got for each group, and why its last leader is the rule's winner.
part of batch_scan

spec fn Block.holds_at(self, k: Int, candidate: Candidate?) -> Bool {
  require 0 <= k < block_size

  Candidate { range, rp } = candidate else return @firsts[k] == 1 and @masks[k] == 0
  @firsts[k] == range.first
    and @masks[k] == (1 << 32) - ranges.size_of(range.length)
    and @lengths[k] == range.length
    and @rps[k] == rp
}

// The block has the table's candidates from `base` on.
spec fn Block.holds(self, table: [Candidate], base: Int) -> Bool {
  every k in 0..block_size { @holds_at(k, table.get(base + k)) }
}

spec fn hits_of(hits: Hits, at: Int) -> u64 {
  require 0 <= at < capacity

  hits.load_le64(8 * at)
}

spec fn first_hit(hits: Hits, at: Place) -> Int { masks.first_set_bit(hits_of(hits, at)) }

spec fn Block.has_hits(self, found: u64, group: Address) -> Bool {
  every k in 0..block_size { has_bit(found, k) == (group & @masks[k] == @firsts[k]) }
}

spec fn Block.has_part(self, found: u16, part: Int, group: Address) -> Bool {
  0 <= part < 4 and every k in 16 * part..16 * part + 16 {
    has_bit(found, k - 16 * part) == (group & @masks[k] == @firsts[k])
  }
}

spec data Leader { length: Int, tie: u64 }

spec fn Leaders.of(self, at: Int) -> Leader {
  require 0 <= at < capacity

  Leader { length: @lengths[at], tie: @ties[at] }
}

spec fn better(leader: Leader, length: Int, rp: Address, group: Address) -> Leader {
  tie = (u64(election.hash(group, rp)) << 32) | u64(rp)
  if length > leader.length or length == leader.length and tie > leader.tie {
    Leader { length, tie }
  } else {
    leader
  }
}

spec fn is_hit(table: [Candidate], at: Int, group: Address) -> Bool {
  0 <= at < table.size and table[at].range.covers(group)
}

// Returns the best of the first `count` candidates.
spec fn leader(table: [Candidate], count: Int, group: Address) -> Leader {
  decreases count

  if count <= 0 { return Leader { length: -1, tie: 0 } }
  before = leader(table, count - 1, group)
  if not is_hit(table, count - 1, group) { return before }
  better(before, table[count - 1].range.length, table[count - 1].rp, group)
}

// The leader is the best before the first hit that's left, and no hit after that has been lost.
spec fn has_reached(
  best: Leader,
  left: u64,
  table: [Candidate],
  base: Int,
  group: Address,
) -> Bool {
  first = masks.first_set_bit(left)
  best == leader(table, base + first, group)
    and every k in first..block_size { has_bit(left, k) == is_hit(table, base + k, group) }
}

// The list has each of the first `count` groups that has a hit left, just once.
spec fn is_waiting(waiting: [Place], hits: Hits, count: Int) -> Bool {
  count <= capacity
    and (every j in 0..waiting.size {
      waiting[j] < count and every i in 0..j { waiting[i] < waiting[j] }
    })
    and every at in 0..count { waiting.has(Place(at)) == (hits_of(hits, at) != 0) }
}

proof fn parts_are_joined(block: Block, hits: Hits, at: Int, group: Address) {
  require 0 <= at < capacity
  require every i in 4 * at..4 * at + 4 { block.has_part(hits.load_le16(2 * i), i % 4, group) }
  claim block.has_hits(hits_of(hits, at), group)
}

proof fn mask_tests_range(range: Range, group: Address) {
  claim (group & u32((1 << 32) - ranges.size_of(range.length)) == range.first)
    == range.covers(group)
}

proof fn misses_change_nothing(table: [Candidate], from: Int, to: Int, group: Address) {
  require 0 <= from <= to, every at in from..to { not is_hit(table, at, group) }
  decreases to
  claim leader(table, to, group) == leader(table, from, group)

  if from < to { misses_change_nothing(table, from, to - 1, group) }
}

proof fn block_is_begun(block: Block, found: u64, table: [Candidate], base: Int, group: Address) {
  require base >= 0, block.holds(table, base), block.has_hits(found, group)
  claim has_reached(leader(table, base, group), found, table, base, group)

  prove every k in 0..block_size { has_bit(found, k) == is_hit(table, base + k, group) } by {
    if base + k < table.size { mask_tests_range(table[base + k].range, group) }
  }

  misses_change_nothing(table, base, base + masks.first_set_bit(found), group)
}

proof fn hit_is_taken(
  best: Leader,
  block: Block,
  found: u64,
  table: [Candidate],
  base: Int,
  group: Address,
) {
  require base >= 0,
    block.holds(table, base),
    found != 0,
    has_reached(best, found, table, base, group)

  spec k = masks.first_set_bit(found)
  spec left = masks.clear_first_set_bit(found)
  claim has_reached(better(best, block.lengths[k], block.rps[k], group), left, table, base, group)

  misses_change_nothing(table, base + k + 1, base + masks.first_set_bit(left), group)
}

proof fn turn_is_taken(
  done: [Place],
  at: Place,
  rest: [Place],
  before: Hits,
  hits: Hits,
  count: Int,
) {
  require is_waiting(done + [at] + rest, before, count)
  require every other in 0..capacity {
    other == at or hits_of(hits, other) == hits_of(before, other)
  }

  claim if hits_of(hits, at) != 0 {
    is_waiting(done + [at] + rest, hits, count)
  } else {
    is_waiting(done + rest, hits, count)
  }

  claim not done.has(at) and not rest.has(at)
}

spec fn Leader.answer(self, group: Address) -> Candidate? {
  if not 0 <= @length <= 32 { return none }
  Candidate { range: Range.around(group, PrefixLength(@length)), rp: Address.wrap(@tie) }
}

proof fn leader_is_elected(table: [Candidate], count: Int, group: Address) {
  require count >= 0
  decreases count

  spec best = leader(table, count, group)
  claim -1 <= best.length <= 32
  claim best.length < 0 or best.tie >> 32 == election.hash(group, Address.wrap(best.tie))
  claim election.is_elected(best.answer(group), table[..min(count, table.size)], group)

  if count == 0 { return }
  leader_is_elected(table, count - 1, group)
  if is_hit(table, count - 1, group) {
    Candidate { range, rp } = table[count - 1]
    ranges.equal_lengths_dont_overlap(Range.around(group, range.length), range, group)
    tie = (u64(election.hash(group, rp)) << 32) | u64(rp)
    prove tie >> 32 == election.hash(group, rp) and Address.wrap(tie) == rp
  }
}
