// Why adding up the blocks' tallies gives the tally of all the moves.
part of diff

spec fn moves_in(comparison: Comparison, number: Int) -> [Move] {
  comparison.moves_between(block_start(number), block_start(number + 1))
}

spec fn moves_before(comparison: Comparison, number: Int) -> [Move] {
  comparison.moves_between(block_start(0), block_start(number))
}

spec fn are_in_order(moves: [Move]) -> Bool {
  every j in 0..moves.size {
    every i in 0..j { moves[i].group < moves[j].group }
  }
}

spec fn are_before(earlier: [Move], later: [Move]) -> Bool {
  every a in earlier {
    every b in later { a.group < b.group }
  }
}

spec fn Tally.is_below(self, group: Int) -> Bool {
  every _, share in @shares { share.first < group }
}

spec fn is_sum(sum: Share?, earlier: Share?, later: Share?) -> Bool {
  a = earlier else return sum == later
  b = later else return sum == earlier
  sum is some(share) and share.count == a.count + b.count and share.first == a.first
}

proof fn block_comes_next(comparison: Comparison, number: Int) {
  require 0 <= number < block_count

  spec (earlier, block) = (moves_before(comparison, number), moves_in(comparison, number))
  claim moves_before(comparison, number + 1) == earlier + block
  claim are_in_order(block) and are_before(earlier, block)

  moves_are_joined(comparison, block_start(0), block_start(number), block_start(number + 1))
  moves_are_exact(comparison, block_start(0), block_start(number))
  moves_are_exact(comparison, block_start(number), block_start(number + 1))
}

proof fn tallies_are_joined(a: Tally, b: Tally, sum: Tally, earlier: [Move], later: [Move]) {
  require a.is_of(earlier), b.is_of(later), sum.is_in_order(), are_before(earlier, later)
  require every change: Change {
    is_sum(sum.shares.get(change), a.shares.get(change), b.shares.get(change))
  }

  claim sum.is_of(earlier + later)
}
