import ./ranges { Range }

test "an answer names the RP and its range" {
  winner = Candidate { range: Range { first: 0xef01_0000, length: 16 }, rp: 0x0a00_0001 }
  expect answer_text(winner) == "10.0.0.1 239.1.0.0/16"
  expect answer_text(none) == "none"
}
