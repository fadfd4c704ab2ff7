// The linear scan for a batch of groups.
//
// Like election.scan, it tests every candidate against every group, in the table's order, and has
// no index. It just makes many of those tests at once.
must not panic

part proofs/batch_scan

import masks
import cpu/simd512
import ./batch { Batch, Finder, capacity, no_range }
import ./election { Candidate }
import ./ranges { Address, PrefixLength, Range }

const block_size = 64

// The table in its own order, with each field of a block's candidates side by side.
pub type Columns { blocks: List<Block>, pub readonly table: ProofOnly<List<Candidate>> }
  claim @table.size <= Size.max_items() and @blocks.size == @table.size.ceil_div(block_size)
  claim every at, block in @blocks { block.holds(@table, at * block_size) }

// A range contains a group if the group's bits under its mask are its first address. So the spare
// places in the last block contain none.
type Block {
  firsts: [Address; block_size] = [1; block_size],
  masks: [u32; block_size] = [0; block_size],
  lengths: [i8; block_size] = [0; block_size],
  rps: [Address; block_size] = [0; block_size],
}

// A group's position in its batch.
type Place = u8 where it < capacity

// For each group, 64 bits that say which of a block's ranges contain it.
type Hits = [u8; 8 * capacity]

// The best candidate so far for each group. `lengths` is -1 while there's none, and `ties` has the
// hash above the RP's address.
type Leaders { lengths: [i8; capacity] = [-1; capacity], ties: [u64; capacity] = [0; capacity] }

pub fn Columns.new(candidates: [Candidate]) -> Columns {
  claim result.table == candidates
  claim never panics
  claim terminates

  var blocks = List.filled(candidates.size.ceil_div(block_size), Block {})
  for at, candidate in candidates {
    edit block = blocks[at / block_size]
    k = at % block_size
    block.firsts[k] = candidate.range.first
    block.masks[k] = u32((1 << 32) - ranges.size_of(candidate.range.length))
    block.lengths[k] = i8(candidate.range.length)
    block.rps[k] = candidate.rp
  }

  Columns { blocks, table: proof_only(candidates) }
}

// Gives each group of the batch the answer that election.scan would.
pub simd fn Columns.scan(self, edit batch: Batch) {
  claim batch.count == old batch.count and batch.groups == old batch.groups
  claim every at in 0..batch.count {
    batch.lengths[at] <= no_range
      and election.is_elected(batch.answer(at), @table, batch.groups[at])
  }

  claim never panics
  claim terminates

  simd512.enable()
  var leaders = Leaders {}, hits: Hits = [0; 8 * capacity]

  // The groups that have a hit left to look at.
  var waiting = [Place(0); capacity]
  for number, block in @blocks {
    spec base = number * block_size

    invariant every at in 0..batch.count {
      leaders.of(at) == leader(@table, base, batch.groups[at])
    }

    block.find_hits(batch, edit hits)
    prove every at in 0..batch.count {
      has_reached(leaders.of(at), hits_of(hits, at), @table, base, batch.groups[at])
    } by {
      block_is_begun(block, hits_of(hits, at), @table, base, batch.groups[at])
    }

    // These loops store every group and count the ones to keep, as a branch would be hard to
    // predict.
    var count: Size = 0
    for at in 0..batch.count {
      invariant count <= at and is_waiting(waiting[..count], hits, at)

      waiting[count] = Place(at)
      count += Int(hits.load_le64(8 * at) != 0)
    }

    // Each round takes every waiting group at least one candidate further.
    spec var round = 0
    while count > 0 {
      decreases block_size - round
      invariant count <= capacity and is_waiting(waiting[..count], hits, batch.count)
      invariant every j in 0..count { first_hit(hits, waiting[j]) >= round }
      invariant every at in 0..batch.count {
        has_reached(leaders.of(at), hits_of(hits, at), @table, base, batch.groups[at])
      }

      var kept: Size = 0
      for turn in 0..count {
        invariant kept <= turn
          and is_waiting(waiting[..kept] + waiting[turn..count], hits, batch.count)
        invariant every j in 0..kept { first_hit(hits, waiting[j]) > round }
        invariant every j in turn..count { first_hit(hits, waiting[j]) >= round }
        invariant every at in 0..batch.count {
          has_reached(leaders.of(at), hits_of(hits, at), @table, base, batch.groups[at])
        }

        at = waiting[turn]
        spec (done, rest, old_hits) = (waiting[..kept], waiting[turn + 1..count], hits)
        found = hits.load_le64(8 * Int(at))
        k = masks.first_set_bit(found)
        proof hit_is_taken(leaders.of(at), block, found, @table, base, batch.groups[at])
        leaders.challenge(at, batch.groups[at], block.lengths[k], block.rps[k])
        left = masks.clear_first_set_bit(found)
        prove masks.first_set_bit(left) > k
        set_hits(edit hits, at, left)
        waiting[kept] = at
        kept += Int(left != 0)
        proof turn_is_taken(done, at, rest, old_hits, hits, batch.count)
      }

      count = kept
      spec round += 1
    }
  }

  for at in 0..batch.count {
    proof leader_is_elected(@table, @blocks.size * block_size, batch.groups[at])
    batch.lengths[at] = u8(if leaders.lengths[at] < 0 { no_range } else { leaders.lengths[at] })
    batch.rps[at] = Address.wrap(leaders.ties[at])
  }
}

pub Columns is Finder {
  spec fn answer_for(self, group: Address) -> Candidate? { election.scan(@table, group) }

  fn find(self, edit batch: Batch) { @scan(edit batch) }
}

inline fn Block.find_hits(self, batch: Batch, edit hits: Hits) {
  claim every at in 0..batch.count { @has_hits(hits_of(hits, at), batch.groups[at]) }

  var firsts = [Address(0); block_size], prefixes = [u32(0); block_size]
  for k in 0..block_size { (firsts[k], prefixes[k]) = (@firsts[k], @masks[k]) }

  // Storing the bits in four parts is twice as quick as joining them.
  for at in 0..batch.count {
    invariant every i in 0..4 * at { @has_part(hits.load_le16(2 * i), i % 4, batch.groups[i / 4]) }

    group = batch.groups[at]
    for part in 0..4 {
      invariant every i in 0..4 * at + part {
        @has_part(hits.load_le16(2 * i), i % 4, batch.groups[i / 4])
      }

      found = masks.bitmask_x16(k => (group & prefixes[16 * part + k]) == firsts[16 * part + k])
      hits.store_le16(8 * at + 2 * part, found)
    }
  }

  prove every at in 0..batch.count { @has_hits(hits_of(hits, at), batch.groups[at]) } by {
    parts_are_joined(self, hits, at, batch.groups[at])
  }
}

inline fn set_hits(edit hits: Hits, at: Place, left: u64) {
  claim every other in 0..capacity {
    hits_of(hits, other) == if other == at { left } else { hits_of(old hits, other) }
  }

  hits.store_le64(8 * Int(at), left)
}

inline fn Leaders.challenge(edit self, at: Place, group: Address, length: i8, rp: Address) {
  claim every other in 0..capacity {
    @of(other)
      == if other == at {
        better((old self).of(at), length, rp, group)
      } else {
        (old self).of(other)
      }
  }

  tie = (u64(election.hash(group, rp)) << 32) | u64(rp)

  // Of the two, one that's less specific counts for nothing.
  challenger = tie & (0 -% u64(length >= @lengths[at]))
  leader = @ties[at] & (0 -% u64(@lengths[at] >= length))
  @ties[at] = max(challenger, leader)
  @lengths[at] = max(@lengths[at], length)
}

// The scan of a table, in any order, gives every group of a batch the plain scan's answer.
pub proof fn columns_agree_with_scan(
  table: [Candidate],
  reordered: [Candidate],
  batch: Batch,
  at: Size,
) {
  require is_permutation(table, reordered), at < batch.count

  claim scanned(reordered, batch).answer(at) == election.scan(table, batch.groups[at])
}

fn scanned(table: [Candidate], take batch: Batch) -> Batch {
  Columns.new(table).scan(edit batch)
  batch
}
