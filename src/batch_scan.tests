import ./ranges { PrefixLength, Range }

fn expect_plain_answers(candidates: [Candidate], groups: [Address]) {
  for part in groups.chunks(capacity) {
    var batch = Batch.of(part)
    Columns.new(candidates).scan(edit batch)
    for at, group in part { expect batch.answer(at) == election.scan(candidates, group) }
  }
}

// Each address is one bit away from `base`, so the ranges nest and tie.
test "a batch gets the plain scan's answers" (
  base: Address,
  entries: List<(u8, PrefixLength, Address)>,
) {
  nearby = List.filled_by(33, bit => base ^ Address.wrap(1 << bit))
  candidates = entries.map(((pick, length, rp)) => {
    Candidate { range: Range.around(nearby[Int(pick) % nearby.size], length), rp }
  })

  expect_plain_answers(candidates, nearby)
}

test "every candidate counts, wherever it is in a block" {
  candidates = List.filled_by(each(0, 1, 63, 64, 65, 200), i => {
    Candidate { range: Range { first: Address(i), length: 32 }, rp: Address(i) }
  })

  expect_plain_answers(candidates, List.filled_by(256, i => Address(i)))
}

test "a whole block can tie, with a wider range on either side of it" {
  wide = Candidate { range: Range { first: 0, length: 0 }, rp: 0 }
  tied =
    List.filled_by(130, i => Candidate { range: Range { first: 0, length: 25 }, rp: Address(i) })
  expect_plain_answers([wide] + tied + [wide], List.filled_by(256, i => Address(i)))
}

test "a tie in the hash goes to the highest address" {
  group: Address = 0xef01_0203
  low = Candidate { range: Range.around(group, 16), rp: 0x0a00_8720 }
  high = Candidate { ..low, rp: 0x0a00_97ac }
  expect_plain_answers(each([low, high], [high, low]), [group])
}
