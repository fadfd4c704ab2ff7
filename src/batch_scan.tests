import ./helpers { candidates_nearby, nearby, sample_group, tied_offers }

fn expect_plain_answers(candidates: [Candidate], groups: [Address]) {
  for part in groups.chunks(capacity) {
    var batch = Batch.of(part)
    Columns.new(candidates).scan(edit batch)
    for at, group in part { expect batch.answer(at) == election.scan(candidates, group) }
  }
}

test "a batch gets the plain scan's answers" (
  base: Address,
  entries: List<(u8, PrefixLength, Address)>,
) {
  expect_plain_answers(candidates_nearby(base, entries), nearby(base))
}

test "every candidate counts, wherever it is in a block" {
  candidates = List.filled_by(each(0, 1, 63, 64, 65, 200), i => {
    Candidate { range: Range { first: Address(i), length: 32 }, rp: Address(i) }
  })

  expect_plain_answers(candidates, List.filled_by(256, i => Address(i)))
}

test "a whole block can tie, with a wider range on either side of it" {
  wide = Candidate { range: Range { first: 0, length: 0 }, rp: 0 }
  tied =
    List.filled_by(130, i => Candidate { range: Range { first: 0, length: 25 }, rp: Address(i) })
  expect_plain_answers([wide] + tied + [wide], List.filled_by(256, i => Address(i)))
}

test "a tie in the hash goes to the highest address" {
  (low, high) = tied_offers()
  expect_plain_answers(each([low, high], [high, low]), [sample_group])
}
