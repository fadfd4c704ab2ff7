// Finds the groups that two tables give different RPs.
//
// The hash scatters a range's groups among its RPs, so the only way to know which of them move is
// to look each one up. That's done a block at a time, and only where an entry has changed.
import ./batch { Batch, capacity }
import ./election { Candidate }
import ./group_set { GroupSet }
import ./ranges { Address, PrefixLength, Range, multicast }
import ./rp_set { RpSet }

// A group's answers from the two tables.
pub data Change { old_answer: Candidate?, new_answer: Candidate? }

pub data Move { group: Address, change: Change }

// A block is a /18, whose moves fit in a core's cache.
const block_length: PrefixLength = 18
const block_size = 1 << 14
pub const block_count = 1 << 14

// `changed` has the ranges of the entries that are in only one of the tables.
pub type Comparison { old_rps: RpSet, new_rps: RpSet, changed: GroupSet, compared: GroupSet }

// Compares the groups that are in any of the ranges, which are inside 224.0.0.0/4.
pub fn Comparison.new(
  old_table: [Candidate],
  new_table: [Candidate],
  take only: List<Range>,
) -> Comparison {
  Comparison {
    old_rps: RpSet.new(old_table),
    new_rps: RpSet.new(new_table),
    changed: GroupSet.new(
      dropped_ranges(old_table, new_table) + dropped_ranges(new_table, old_table)
    ),
    compared: GroupSet.new(only),
  }
}

// Returns the range of each entry that the other table lacks.
fn dropped_ranges(table: [Candidate], other: [Candidate]) -> List<Range> {
  kept = Set.of(other)
  table.filter(entry => not kept.has(entry)).map(entry => entry.range)
}

pub fn Comparison.group_count(self) -> Int { @compared.count() }

// Returns the moves in one of the blocks of 224.0.0.0/4, in order.
pub fn Comparison.moves_in_block(self, number: Int) -> List<Move> {
  require 0 <= number < block_count

  block = Range { first: Address(multicast.first + number * block_size), length: block_length }
  if @changed.meets(block) { @moves_among(@compared.groups_in(block)) } else { [] }
}

fn Comparison.moves_among(self, groups: [Address]) -> List<Move> {
  var moves = List<Move>()
  moves.reserve(groups.size)
  for part in groups.chunks(capacity) {
    var by_old = Batch.of(part), by_new = Batch.of(part)
    @old_rps.answer(edit by_old)
    @new_rps.answer(edit by_new)
    for at, group in part {
      change = Change { old_answer: by_old.answer(at), new_answer: by_new.answer(at) }
      if change.old_answer?.rp != change.new_answer?.rp { moves.push(Move { group, change }) }
    }
  }

  moves
}
