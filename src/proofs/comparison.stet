// Why the groups that aren't looked up can't have moved.
part of comparison

proof fn unchanged_groups_stay(comparison: Comparison, from: Int, to: Int) {
  require 0 <= from <= to <= 1 << 32, every group in from..to { not comparison.changed.has(group) }
  decreases to - from
  claim comparison.moves_between(from, to) == []

  if from < to { unchanged_groups_stay(comparison, from, to - 1) }
}

proof fn only_members_move(comparison: Comparison, from: Int, to: Int) {
  require 0 <= from <= to <= 1 << 32
  decreases to - from

  spec members = comparison.compared.members(from, to)
  claim every group in members { comparison.compared.has(group) }
  claim comparison.moves_between(from, to) == members.flat_map(group => comparison.moves_of(group))

  if from < to { only_members_move(comparison, from, to - 1) }
}

proof fn same_changes_make_same_moves(a: Comparison, b: Comparison, from: Int, to: Int) {
  require every group: Address { a.change_at(group) == b.change_at(group) }
  decreases to - from
  claim a.moves_between(from, to) == b.moves_between(from, to)

  if from < to { same_changes_make_same_moves(a, b, from, to - 1) }
}
