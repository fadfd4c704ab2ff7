// Groups are answered a batch at a time. Each step is then a short loop that can use vector
// instructions, and whose reads of memory overlap.
import ./election { Candidate }
import ./ranges { Address, PrefixLength, Range }

// At this size, all that the steps pass to each other stays in the first-level cache.
pub const capacity = 128

pub type Count = Int where 0 <= it <= capacity

// The length of a group's winning range, if it has none.
pub const no_range = 33

// The first `count` of the groups, and once they're answered, each one's RP and the length of the
// range that it was chosen for.
pub data Batch {
  count: Count = 0,
  groups: [Address; capacity] = [0; capacity],
  rps: [Address; capacity] = [0; capacity],
  lengths: [u8; capacity] = [0; capacity],
}

pub fn Batch.of(groups: [Address]) -> Batch {
  require groups.size <= capacity

  var batch = Batch { count: groups.size }
  batch.groups[..groups.size].copy_from(groups)
  batch
}

pub fn Batch.answer(self, at: Size) -> Candidate? {
  require at < @count, @lengths[at] <= no_range

  if @lengths[at] == no_range { return none }
  Candidate { range: Range.around(@groups[at], PrefixLength(@lengths[at])), rp: @rps[at] }
}

// A way to answer batches: the trie, or the scan.
pub trait Finder {
  spec answer_for(self, group: Address) -> Candidate?

  find(self, edit batch: Batch)
    claim batch.count == old batch.count and batch.groups == old batch.groups
    claim every at in 0..batch.count {
      batch.lengths[at] <= no_range and batch.answer(at) == @answer_for(batch.groups[at])
    }
}
