// The linear scan for a batch of groups.
//
// Like election.scan, it tests every candidate against every group, in the table's order, and has
// no index. It just makes many of those tests at once.
import masks
import cpu/simd512
import ./batch { Batch, capacity, no_range }
import ./election { Candidate }
import ./ranges { Address }

const block_size = 64

// The table in its own order, with each field of a block's candidates side by side.
pub type Columns { blocks: List<Block> }

// A range contains a group if the group's bits under its mask are its first address. So the spare
// places in the last block contain none.
type Block {
  firsts: [Address; block_size] = [1; block_size],
  masks: [u32; block_size] = [0; block_size],
  lengths: [i8; block_size] = [0; block_size],
  rps: [Address; block_size] = [0; block_size],
}

// A group's position in its batch.
type Place = u8 where it < capacity

// The best candidate so far for each group. `lengths` is -1 while there's none, and `ties` has the
// hash above the RP's address.
type Leaders { lengths: [i8; capacity] = [-1; capacity], ties: [u64; capacity] = [0; capacity] }

pub fn Columns.new(candidates: [Candidate]) -> Columns {
  var blocks = List.filled(candidates.size.ceil_div(block_size), Block {})
  for at, candidate in candidates {
    edit block = blocks[at / block_size]
    k = at % block_size
    block.firsts[k] = candidate.range.first
    block.masks[k] = u32((1 << 32) - ranges.size_of(candidate.range.length))
    block.lengths[k] = i8(candidate.range.length)
    block.rps[k] = candidate.rp
  }

  Columns { blocks }
}

// Gives each group of the batch the answer that election.scan would.
pub simd fn Columns.scan(self, edit batch: Batch) {
  simd512.enable()
  var leaders = Leaders {}

  // For each group, 64 bits that say which of a block's ranges contain it.
  var hits = [u8(0); 8 * capacity]

  // The groups that have a hit left to look at.
  var waiting = [Place(0); capacity]
  for block in @blocks {
    var firsts = [Address(0); block_size], prefixes = [u32(0); block_size]
    for k in 0..block_size { (firsts[k], prefixes[k]) = (block.firsts[k], block.masks[k]) }

    // Storing the bits in four parts is twice as quick as joining them.
    for at in 0..batch.count {
      group = batch.groups[at]
      for part in 0..4 {
        found = masks.bitmask_x16(k => (group & prefixes[16 * part + k]) == firsts[16 * part + k])
        hits.store_le16(8 * at + 2 * part, found)
      }
    }

    // These loops store every group and count the ones to keep, as a branch would be hard to
    // predict.
    var count: Size = 0
    for at in 0..batch.count {
      waiting[count] = Place(at)
      count += Int(hits.load_le64(8 * at) != 0)
    }

    while count > 0 {
      var kept: Size = 0
      for turn in 0..count {
        at = waiting[turn]
        found = hits.load_le64(8 * Int(at))
        k = masks.first_set_bit(found)
        leaders.challenge(at, batch.groups[at], block.lengths[k], block.rps[k])
        left = masks.clear_first_set_bit(found)
        hits.store_le64(8 * Int(at), left)
        waiting[kept] = at
        kept += Int(left != 0)
      }

      count = kept
    }
  }

  for at in 0..batch.count {
    batch.lengths[at] = u8(if leaders.lengths[at] < 0 { no_range } else { leaders.lengths[at] })
    batch.rps[at] = Address.wrap(leaders.ties[at])
  }
}

inline fn Leaders.challenge(edit self, at: Place, group: Address, length: i8, rp: Address) {
  tie = (u64(election.hash(group, rp)) << 32) | u64(rp)

  // Of the two, one that's less specific counts for nothing.
  challenger = tie & (0 -% u64(length >= @lengths[at]))
  leader = @ties[at] & (0 -% u64(@lengths[at] >= length))
  @ties[at] = max(challenger, leader)
  @lengths[at] = max(@lengths[at], length)
}

pub proof fn columns_agree_with_scan(table: [Candidate], group: Address) {
  tested claim Columns.new(table).scan_one(group) == election.scan(table, group)
}

fn Columns.scan_one(self, group: Address) -> Candidate? {
  var batch = Batch.of([group])
  @scan(edit batch)
  batch.answer(0)
}
