import ./election { Candidate }
import ./helpers { set_answer }
import ./notation

// Each group is answered by the range of this length around it, and this RP.
fn expect_plain_lines(answers: [(Address, PrefixLength?, Address)]) {
  var batch = Batch.of(answers.map(answer => answer.0)), rows = Rows {}, expected = ""
  for at, (group, length, rp) in answers {
    answer = length.map(bits => Candidate { range: Range.around(group, bits), rp })
    set_answer(edit batch, at, answer)
    text = notation.address_text(group)
    rows.set(at, text, 0)
    rows.widths[at] = u8(text.size)
    expected.add("{answer_format.answer_line(group, answer)}\n")
  }

  var printer = Printer.new(), output = Output.new()
  printer.print(batch, rows, edit output)
  expect output.bytes().utf8_lossy() == expected
}

test "answers are printed as answer_format prints them" (
  answers: List<(Address, PrefixLength?, Address)>,
) {
  expect_plain_lines(answers.first_items(capacity))
}

test "every octet is printed right in every place" {
  shift = each(0, 8, 16, 24)
  others: Address = each(0, 0x0a63_6409, 0xffff_ffff) & ~(Address(0xff) << shift)
  answers = List.filled_by(256, octet => {
    address = others | (Address(octet) << shift)
    (address, PrefixLength.of(32), address)
  })

  for part in answers.chunks(capacity) { expect_plain_lines(part) }
}

test "a whole batch of the longest lines fits" {
  expect_plain_lines(
    List.filled(capacity, (Address(0xffff_ffff), PrefixLength.of(32), 0xffff_ffff))
  )
}
