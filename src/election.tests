import ./helpers { offer, sample_group, tied_offers }

// These were worked out separately, in Python. If one changes, old and new routers disagree.
test "the hash never changes" {
  expect hash(sample_group, 0x0a00_0001) == 0xf04b_8f8a
  expect hash(sample_group, 0x0a00_0002) == 0x8e78_ca85
  expect hash(sample_group, 0x0a00_0003) == 0xbfe7_8cea
  expect hash(0xe000_0000, 0xc000_0201) == 0x5919_6090
  expect hash(0xffff_ffff, 0xffff_ffff) == 0x273c_61ba
}

test "a group outside every range gets no answer" {
  expect scan([], sample_group) is none
  expect scan([offer(16, 1), offer(32, 2)], 0xef02_0000) is none
}

test "the most specific range wins, even with the lowest hash" {
  wide = offer(8, 0x0a00_0001)
  narrow = offer(9, 0x0a00_0002)
  expect scan([wide, narrow], sample_group) == narrow
    and scan([narrow, wide], sample_group) == narrow
}

test "a tie goes to the highest hash, even with the lowest address" {
  tied = [offer(16, 0x0a00_0002), offer(16, 0x0a00_0001), offer(16, 0x0a00_0003)]
  expect scan(tied, sample_group) == tied[1]
}

test "a tie in the hash goes to the highest address" {
  (low, high) = tied_offers()
  expect hash(sample_group, low.rp) == hash(sample_group, high.rp)
  expect scan([low, high], sample_group) == high and scan([high, low], sample_group) == high
}

test "tied RPs share a range's groups evenly" {
  count = each(2, 5)
  spacing = each(1, 1 << 8, 1 << 24)
  tied = List.filled_by(count, i => offer(16, Address(0x0a00_0001 + i * spacing)))
  var shares = Map<Address, Int>()
  for offset in 0..count * 4000 {
    winner = scan(tied, Address(0xef01_0000 + offset)) else panic("the range contains it")
    shares.increment(winner.rp)
  }

  expect shares.size == count and shares.all((_, share) => 3800 <= share <= 4200)
}
