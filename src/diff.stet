// What the `diff` command prints.
part proofs/diff

import cores
import io
import parallel
import ./answer_format
import ./comparison {
  Change, Comparison, Move, block_count, block_start, moves_are_exact, moves_are_joined,
}
import ./notation
import ./output
import ./ranges { Address }

// The cores share this many blocks at a time, which bounds the memory.
const round_size = 32

// How many groups move, and how many of those are left with no RP, or had none.
pub data Totals { moved: Int = 0, lost: Int = 0, gained: Int = 0 }

// How many groups share a change, and the lowest of them.
data Share { count: Int, first: Address }

// Moves are added in order, so the changes are in the order of their lowest groups.
type Tally { shares: Map<Change, Share> = Map() }

// Prints a line for each change, and then the totals.
pub fn print_report(comparison: Comparison) -> Totals {
  claim if succeeds { result.are_of(comparison.moves()) }
  claim if succeeds {
    any tally: Tally {
      tally.is_of(comparison.moves())
        and io.printed() == tally.lines() + last_line(result, comparison.compared_count())
    }
  }

  (tally, totals) = summarize(comparison)
  output.print(tally.text())
  output.print(totals.text(comparison.group_count()))
  totals
}

fn summarize(comparison: Comparison) -> (Tally, Totals) {
  claim result.0.is_of(comparison.moves()) and result.1.are_of(comparison.moves())

  var tally = Tally {}, totals = Totals {}
  for round in 0..block_count / round_size {
    invariant tally.is_of(moves_before(comparison, round * round_size))
    invariant totals.are_of(moves_before(comparison, round * round_size))

    parts =
      parallel.filled_by(round_size, at => summarize_block(comparison, round * round_size + at))
    for at, (part, subtotals) in parts {
      spec number = round * round_size + at

      invariant tally.is_of(moves_before(comparison, number))
      invariant totals.are_of(moves_before(comparison, number))

      proof block_comes_next(comparison, number)
      spec before = tally
      tally.merge(part)
      proof tallies_are_joined(
        before,
        part,
        tally,
        moves_before(comparison, number),
        moves_in(comparison, number),
      )
      totals = totals.plus(subtotals)
    }
  }

  (tally, totals)
}

fn summarize_block(comparison: Comparison, number: Int) -> (Tally, Totals) {
  require 0 <= number < block_count
  claim result.0.is_of(moves_in(comparison, number))
    and result.1.are_of(moves_in(comparison, number))

  moves = comparison.moves_in_block(number)
  proof block_comes_next(comparison, number)
  (Tally.of(moves), Totals.of(moves))
}

// Prints a line for each group that moves, and then the totals.
pub fn print_list(comparison: Comparison) -> Totals {
  // A fold prints while it works, and stays only a few blocks ahead of a slow reader.
  cores.at_most(output.max_cores)
  totals = cores.fold(
    List.filled_by(block_count, number => number),
    :in_order,
    Totals {},
    number => list_block(comparison, number),
    (edit so_far, take part) => {
      (text, subtotals) = part
      if not text.is_empty() { output.print(text) }
      so_far = so_far.plus(subtotals)
    },
  )

  output.print(totals.text(comparison.group_count()))
  totals
}

fn list_block(comparison: Comparison, number: Int) -> (Text, Totals) {
  require 0 <= number < block_count
  claim result.0 == list_lines(moves_in(comparison, number))
  claim result.1.are_of(moves_in(comparison, number))

  moves = comparison.moves_in_block(number)

  // A block has few changes for its groups, so each is only spelled once.
  var text = "", endings = Map<Change, Text>()
  for at, move in moves {
    invariant text == list_lines(moves[..at])
    invariant every change, ending in endings { ending == " " + spelled(change) + "\n" }

    text.add(notation.address_text(move.group))
    text.add(endings.get_or_insert_by(move.change, () => " {change_text(move.change)}\n"))
  }

  (text, Totals.of(moves))
}

fn Tally.of(moves: [Move]) -> Tally {
  proved require are_in_order(moves)
  claim result.is_of(moves)

  var tally = Tally {}
  for at, move in moves {
    invariant tally.is_of(moves[..at])

    tally.add(move.change, Share { count: 1, first: move.group })
  }

  tally
}

// Adds the tally of later groups.
fn Tally.merge(edit self, later: Tally) {
  proved require @is_in_order() and later.is_in_order()
  proved require every _, share in later.shares { @is_below(share.first) }
  claim @is_in_order()
  claim every change: Change {
    is_sum(@shares.get(change), (old @shares).get(change), later.shares.get(change))
  }

  entries = later.shares.entry_list()
  for at, entry in entries {
    invariant @is_in_order() and every next in entries[at..] { @is_below(next.value.first) }
    invariant every change: Change {
      is_sum(
        @shares.get(change),
        (old @shares).get(change),
        if entries[..at].any(done => done.key == change) { later.shares.get(change) } else { none },
      )
    }

    @add(entry.key, entry.value)
  }
}

inline fn Tally.add(edit self, change: Change, share: Share) {
  proved require @is_in_order() and @is_below(share.first)
  claim @is_in_order() and @is_below(share.first + 1)
  claim is_sum(@shares.get(change), (old @shares).get(change), share)
  claim every other: Change {
    other == change or @shares.get(other) == (old @shares).get(other)
  }

  @shares.get_or_insert(change, Share { ..share, count: 0 }).count += share.count
}

fn Tally.text(self) -> Text {
  claim result == @lines()

  var text = ""
  for change, share in @shares {
    first = notation.address_text(share.first)
    text.add("{change_text(change)} groups {share.count} first {first}\n")
  }

  text
}

fn change_text(change: Change) -> Text {
  claim result == spelled(change)

  "{answer_format.answer_text(change.old_answer)} -> {answer_format.answer_text(change.new_answer)}"
}

fn Totals.of(moves: [Move]) -> Totals {
  Totals {
    moved: moves.size,
    lost: moves.count(move => move.change.new_answer is none),
    gained: moves.count(move => move.change.old_answer is none),
  }
}

fn Totals.plus(self, more: Totals) -> Totals {
  Totals { moved: @moved + more.moved, lost: @lost + more.lost, gained: @gained + more.gained }
}

fn Totals.text(self, compared: Int) -> Text {
  claim result == last_line(self, compared)

  "moved {@moved} of {compared}, lost {@lost}, gained {@gained}\n"
}

// Each change that the moves have is there with its count and its lowest group, and no other is.
spec fn Tally.is_of(self, moves: [Move]) -> Bool {
  @is_in_order() and every change: Change { is_share_of(@shares.get(change), change, moves) }
}

spec fn is_share_of(found: Share?, change: Change, moves: [Move]) -> Bool {
  share = found else return every move in moves { move.change != change }
  share.count == moves.count(move => move.change == change)
    and moves.has(Move { group: share.first, change })
    and every move in moves {
      if move.change == change { share.first <= move.group }
    }
}

spec fn Tally.is_in_order(self) -> Bool {
  entries = @shares.entry_list()
  every j in 0..entries.size {
    every i in 0..j { entries[i].value.first < entries[j].value.first }
  }
}

pub spec fn Totals.are_of(self, moves: [Move]) -> Bool {
  @moved == moves.size
    and @lost == moves.count(move => move.change.new_answer is none)
    and @gained == moves.count(move => move.change.old_answer is none)
}

spec fn Tally.lines(self) -> [u8] {
  @shares.entry_list().flat_map(entry => {
    spelled(entry.key)
      + " groups "
      + signed_decimal(entry.value.count)
      + " first "
      + ip_dotted(entry.value.first)
      + "\n"
  })
}

spec fn list_lines(moves: [Move]) -> [u8] {
  moves.flat_map(move => ip_dotted(move.group) + " " + spelled(move.change) + "\n")
}

spec fn last_line(totals: Totals, compared: Int) -> [u8] {
  "moved ".bytes
    + signed_decimal(totals.moved)
    + " of "
    + signed_decimal(compared)
    + ", lost "
    + signed_decimal(totals.lost)
    + ", gained "
    + signed_decimal(totals.gained)
    + "\n"
}

spec fn spelled(change: Change) -> [u8] {
  answer_format.spelled(change.old_answer) + " -> " + answer_format.spelled(change.new_answer)
}
