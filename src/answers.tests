import sim
import ./batch { capacity }
import ./election { Candidate }
import ./helpers { set_answer }
import ./ranges { PrefixLength, Range }

// Makes up an answer from the group, so that the tests see every length and shape of address.
fn made_up_answer(group: Address) -> Candidate? {
  length = PrefixLength.of(group % 37) else return none
  Candidate { range: Range.around(group, length), rp: group.rotate_left(8) ^ 0x0064_0a00 }
}

type MadeUp {}

MadeUp is Finder {
  spec fn answer_for(self, group: Address) -> Candidate? { made_up_answer(group) }

  fn find(self, edit batch: Batch) {
    for at in 0..batch.count { set_answer(edit batch, at, made_up_answer(batch.groups[at])) }
  }
}

// The plain version, which takes a line at a time.
fn plain_answer_lines(text: [u8], edit output: List<u8>) -> Int {
  all = text.split_inclusive('\n')
  for index, line in all {
    found = layout.content_of(line) catch problem { fail BadLine { number: index + 1, problem } }

    content = found else continue
    group = notation.parse_group(content) catch problem {
      fail BadLine { number: index + 1, problem }
    }

    output.extend("{answer_format.answer_line(group, made_up_answer(group))}\n")
  }

  all.size
}

fn expect_plain_answers(text: Str) {
  var output = Output.new(), expected = List<u8>()
  outcome = (answer_lines(text, edit output, MadeUp {}), true) catch bad { (bad.number, false) }
  expect outcome
    == ((plain_answer_lines(text, edit expected), true) catch bad { (bad.number, false) })

  expect output.bytes().utf8_lossy() == expected.utf8_lossy()
}

fn any_address() -> Text {
  List.filled_by(4, _ => "{Sim.below(sim.one_of([10, 100, 256]))}").join(".")
}

fn any_line() -> Text {
  match Sim.below(40) {
    0 => ""
    1 => "# {any_address()}{"-".repeat(Sim.below(200))}"
    2 => "{any_address()}\r"
    3 => " \t{any_address()}"
    4 => "{any_address()}# a note"
    5 if Sim.below(8) == 0 => "{any_address()}{sim.one_of([".", "000", " 1", "\r1", "/32"])}"
    else => any_address()
  }
}

test "generated lines get the plain version's answers" (count: u8) {
  text = List.filled_by(count, _ => "{any_line()}\n").join("")
  trace(text)
  expect_plain_answers(text)
}

test "an odd line can be anywhere in a batch" {
  odd = each("", "1.2.3.4 # a note", "oops")
  place = each(0, 1, capacity - 1, capacity, capacity + 1, 599)
  all = List.filled_by(600, i => {
    if i == place { "{odd}\n" } else { "{notation.address_text(Address.wrap(i * 0x0b07_0503))}\n" }
  })

  expect_plain_answers(all.join(""))
}

test "no lines get no answers" { expect_plain_answers(each("", "\n", "#\n\n")) }
