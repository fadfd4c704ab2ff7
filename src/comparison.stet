// Finds the groups that two tables give different RPs.
//
// The hash scatters a range's groups among its RPs, so the only way to know which of them move is
// to look each one up. That's done a block at a time, and only where an entry has changed.
part proofs/comparison

import ./batch { Batch, capacity }
import ./election { Candidate, same_entries_agree }
import ./group_set { GroupSet, is_in_ranges }
import ./ranges { Address, PrefixLength, Range, multicast }
import ./rp_set { RpSet }

// A group's answers from the two tables.
pub data Change { old_answer: Candidate?, new_answer: Candidate? }

pub data Move { group: Address, change: Change }

// A block is a /18, whose moves fit in a core's cache.
const block_length: PrefixLength = 18
const block_size = 1 << 14
pub const block_count = 1 << 14

// `changed` has the ranges of the entries that are in only one of the tables.
pub type Comparison { old_rps: RpSet, new_rps: RpSet, changed: GroupSet, compared: GroupSet }
  claim every group: Address {
    @changed.has(group) or @old_rps.lookup(group) == @new_rps.lookup(group)
  }

// The whole rule: a group moves if it's compared, and the plain scan gives it different RPs, or an
// RP in only one of the tables.
pub spec fn change_for(
  group: Address,
  old_table: [Candidate],
  new_table: [Candidate],
  only: [Range],
) -> Change? {
  if not is_in_ranges(group, only) { return none }
  old_answer = election.scan(old_table, group)
  new_answer = election.scan(new_table, group)
  keeps_rp = match (old_answer, new_answer) {
    (some(was), some(now)) => was.rp == now.rp
    (none, none) => true
    else => false
  }

  if keeps_rp { none } else { Change { old_answer, new_answer } }
}

// This is the comparison of just those tables and groups.
pub spec fn Comparison.is_of(
  self,
  old_table: [Candidate],
  new_table: [Candidate],
  only: [Range],
) -> Bool {
  @compared_count() == range_list(0, 1 << 32).count(group => is_in_ranges(group, only))
    and every group: Address {
      @change_at(group) == change_for(group, old_table, new_table, only)
    }
}

pub spec fn Comparison.compared_count(self) -> Int {
  range_list(0, 1 << 32).count(group => @compared.has(group))
}

pub spec fn Comparison.change_at(self, group: Address) -> Change? {
  change = Change { old_answer: @old_rps.lookup(group), new_answer: @new_rps.lookup(group) }
  if @compared.has(group) and change.old_answer?.rp != change.new_answer?.rp {
    change
  } else {
    none
  }
}

// The moves of all the groups from 224.0.0.0 to 239.255.255.255.
pub spec fn Comparison.moves(self) -> [Move] { @moves_between(0xe000_0000, 0xf000_0000) }

// The moves of the groups from `from` up to just before `to`: each once, and in order.
pub spec fn Comparison.moves_between(self, from: Int, to: Int) -> [Move] {
  decreases to - from

  if to <= from { return [] }
  @moves_between(from, to - 1) + @moves_of(Address.wrap(to - 1))
}

spec fn Comparison.moves_of(self, group: Address) -> [Move] {
  if @change_at(group) is some(change) { [Move { group, change }] } else { [] }
}

pub spec fn block_start(number: Int) -> Int { 0xe000_0000 + number * block_size }

// Compares the groups that are in any of the ranges, which are inside 224.0.0.0/4.
pub fn Comparison.new(
  old_table: [Candidate],
  new_table: [Candidate],
  take only: List<Range>,
) -> Comparison {
  claim result.is_of(old_table, new_table, old only)
  claim if not (old only).is_empty() { result.compared_count() >= 1 } by {
    group_set.ranges_have_a_group(old only)
  }

  old_rps = RpSet.new(old_table)
  new_rps = RpSet.new(new_table)
  changed =
    GroupSet.new(dropped_ranges(old_table, new_table) + dropped_ranges(new_table, old_table))
  prove every group: Address {
    if not changed.has(group) {
      election.scan(old_table, group) == election.scan(new_table, group)
    }
  } by {
    same_entries_agree(old_table, new_table, group)
  }

  compared = GroupSet.new(only)
  Comparison { old_rps, new_rps, changed, compared }
}

// Returns the range of each entry that the other table lacks.
fn dropped_ranges(table: [Candidate], other: [Candidate]) -> List<Range> {
  claim every entry in table { other.has(entry) or result.has(entry.range) }

  kept = Set.of(other)
  table.filter(entry => not kept.has(entry)).map(entry => entry.range)
}

pub fn Comparison.group_count(self) -> Int {
  claim result == @compared_count()

  @compared.count()
}

// Returns the moves in one of the blocks of 224.0.0.0/4, in order.
pub fn Comparison.moves_in_block(self, number: Int) -> List<Move> {
  require 0 <= number < block_count
  claim result == @moves_between(block_start(number), block_start(number + 1))

  block = Range { first: Address(multicast.first + number * block_size), length: block_length }
  if not @changed.meets(block) {
    proof unchanged_groups_stay(self, block.first, block.end())
    return []
  }

  proof only_members_move(self, block.first, block.end())
  @moves_among(@compared.groups_in(block))
}

fn Comparison.moves_among(self, groups: [Address]) -> List<Move> {
  proved require every group in groups { @compared.has(group) }
  claim result == groups.flat_map(group => @moves_of(group))

  var moves = List<Move>()
  moves.reserve(groups.size)
  for number in 0..groups.size.ceil_div(capacity) {
    invariant moves
      == groups[..min(number * capacity, groups.size)].flat_map(group => @moves_of(group))

    start = number * capacity
    part = groups[start..min(start + capacity, groups.size)]
    var by_old = Batch.of(part), by_new = Batch.of(part)
    @old_rps.answer(edit by_old)
    @new_rps.answer(edit by_new)
    for at, group in part {
      invariant moves == groups[..start + at].flat_map(each => @moves_of(each))

      change = Change { old_answer: by_old.answer(at), new_answer: by_new.answer(at) }
      if change.old_answer?.rp != change.new_answer?.rp { moves.push(Move { group, change }) }
    }
  }

  moves
}

// No group is missed or given twice, and each comes with its own answers.
pub proof fn moves_are_exact(comparison: Comparison, from: Int, to: Int) {
  require 0 <= from <= to <= 1 << 32
  decreases to - from

  spec moves = comparison.moves_between(from, to)
  claim every move: Move {
    moves.has(move) == (from <= move.group < to and comparison.change_at(move.group) == move.change)
  }

  claim every move in moves { from <= move.group < to }
  claim every j in 0..moves.size {
    every i in 0..j { moves[i].group < moves[j].group }
  }

  if from < to { moves_are_exact(comparison, from, to - 1) }
}

// There are no moves exactly when no group of 224.0.0.0/4 has a change.
pub proof fn moves_are_noticed(comparison: Comparison) {
  claim comparison.moves().is_empty() == every group: Address {
    if multicast.covers(group) { comparison.change_at(group) is none }
  }

  moves_are_exact(comparison, 0xe000_0000, 0xf000_0000)
  prove every group: Address {
    if multicast.covers(group) and comparison.change_at(group) is some(change) {
      comparison.moves().has(Move { group, change })
    }
  }

  prove if comparison.moves().first() is some(move) { comparison.change_at(move.group) is not none }
}

pub proof fn moves_are_joined(comparison: Comparison, from: Int, middle: Int, to: Int) {
  require from <= middle <= to
  decreases to - middle
  claim comparison.moves_between(from, to)
    == comparison.moves_between(from, middle) + comparison.moves_between(middle, to)

  if middle < to { moves_are_joined(comparison, from, middle, to - 1) }
}

// Only what the lines say matters, and not their order or how often they say it.
pub proof fn order_and_repeats_are_ignored(
  a: Comparison,
  b: Comparison,
  old_tables: ([Candidate], [Candidate]),
  new_tables: ([Candidate], [Candidate]),
  only: ([Range], [Range]),
) {
  require a.is_of(old_tables.0, new_tables.0, only.0), b.is_of(old_tables.1, new_tables.1, only.1)
  require every entry: Candidate { old_tables.0.has(entry) == old_tables.1.has(entry) }
  require every entry: Candidate { new_tables.0.has(entry) == new_tables.1.has(entry) }
  require every range: Range { only.0.has(range) == only.1.has(range) }
  claim a.moves() == b.moves() and a.compared_count() == b.compared_count()

  prove every group: Int { is_in_ranges(group, only.0) == is_in_ranges(group, only.1) }

  prove every group: Address { a.change_at(group) == b.change_at(group) } by {
    same_entries_agree(old_tables.0, old_tables.1, group)
    same_entries_agree(new_tables.0, new_tables.1, group)
  }

  same_changes_make_same_moves(a, b, 0xe000_0000, 0xf000_0000)
}
