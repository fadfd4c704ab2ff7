// What the `diff` command prints.
import cores
import parallel
import ./comparison { Change, Comparison, Move, block_count }
import ./notation
import ./ranges { Address }
import ./stream

// The cores share this many blocks at a time, which bounds the memory.
const round_size = 32

// How many groups move, and how many of those are left with no RP, or had none.
pub data Totals { moved: Int = 0, lost: Int = 0, gained: Int = 0 }

// How many groups share a change, and the lowest of them.
data Share { count: Int, first: Address }

// Moves are added in order, so the changes are in the order of their lowest groups.
type Tally { shares: Map<Change, Share> = Map() }

// Prints a line for each change, and then the totals.
pub fn print_report(comparison: Comparison) -> Totals {
  var tally = Tally {}, totals = Totals {}
  for round in 0..block_count / round_size {
    parts = parallel.filled_by(round_size, at => {
      moves = comparison.moves_in_block(round * round_size + at)
      (Tally.of(moves), Totals.of(moves))
    })

    for (part, subtotals) in parts {
      for change, share in part.shares { tally.add(change, share) }
      totals = totals.plus(subtotals)
    }
  }

  stream.print(tally.text())
  stream.print(totals.line(comparison.group_count()))
  totals
}

// Prints a line for each group that moves, and then the totals.
pub fn print_list(comparison: Comparison) -> Totals {
  // A fold prints while it works, and stays only a few blocks ahead of a slow reader.
  cores.at_most(stream.max_cores)
  totals = cores.fold(
    List.filled_by(block_count, number => number),
    :in_order,
    Totals {},
    number => {
      moves = comparison.moves_in_block(number)
      (list_text(moves), Totals.of(moves))
    },
    (edit so_far, take part) => {
      (text, subtotals) = part
      if not text.is_empty() { stream.print(text) }
      so_far = so_far.plus(subtotals)
    },
  )

  stream.print(totals.line(comparison.group_count()))
  totals
}

fn list_text(moves: [Move]) -> Text {
  // A block has few changes for its groups, so each is only spelled once.
  var text = "", endings = Map<Change, Text>()
  for move in moves {
    text.add(notation.address_text(move.group))
    text.add(endings.get_or_insert_by(move.change, () => " {change_text(move.change)}\n"))
  }

  text
}

fn Tally.of(moves: [Move]) -> Tally {
  var tally = Tally {}
  for move in moves {
    tally.add(move.change, Share { count: 1, first: move.group })
  }

  tally
}

inline fn Tally.add(edit self, change: Change, share: Share) {
  @shares.get_or_insert(change, Share { ..share, count: 0 }).count += share.count
}

fn Tally.text(self) -> Text {
  var text = ""
  for change, share in @shares {
    first = notation.address_text(share.first)
    text.add("{change_text(change)} groups {share.count} first {first}\n")
  }

  text
}

fn change_text(change: Change) -> Text {
  "{notation.answer_text(change.old_answer)} -> {notation.answer_text(change.new_answer)}"
}

fn Totals.of(moves: [Move]) -> Totals {
  Totals {
    moved: moves.size,
    lost: moves.count(move => move.change.new_answer is none),
    gained: moves.count(move => move.change.old_answer is none),
  }
}

fn Totals.plus(self, more: Totals) -> Totals {
  Totals { moved: @moved + more.moved, lost: @lost + more.lost, gained: @gained + more.gained }
}

fn Totals.line(self, compared: Int) -> Text {
  "moved {@moved} of {compared}, lost {@lost}, gained {@gained}\n"
}
