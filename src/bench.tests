const narrow = Candidate { range: Range { first: 0xef01_0204, length: 30 }, rp: 1 }

test "the groups reach all of a narrow range, its neighbors and the rest of the block" {
  groups = draw_groups([narrow], 1000, 1)
  expect groups.size == 1000 and groups.all(group => multicast.contains(group))
  for group in 0xef01_0203..=0xef01_0208 { expect groups.has(Address(group)) }
  expect 200 <= groups.count(group => not 0xef01_0203 <= group <= 0xef01_0208) <= 300
}

test "the seed decides the groups, for any table" (candidates: List<Candidate>, seed: Int) {
  groups = draw_groups(candidates, 100, seed)
  expect groups == draw_groups(candidates, 100, seed)
  expect groups != draw_groups(candidates, 100, seed ^ 1)
}

test "a comparison counts the groups that have an RP" {
  expect compare(RpSet.new([narrow]), [narrow], [0xef01_0203, 0xef01_0204, 0xef01_0207]) == 2
}

test "a comparison catches a trie that answers differently" {
  wrong = Candidate { ..narrow, rp: 2 }
  groups: List<Address> = [0xef01_0203, 0xef01_0204]
  expect compare(RpSet.new([wrong]), [narrow], groups) fails Disagreement {
    group: 0xef01_0204,
    by_trie: some(Candidate { rp: 2, .. }),
    ..,
  }

  expect compare(RpSet.new([]), [narrow], groups) fails Disagreement { by_trie: none, .. }
}
