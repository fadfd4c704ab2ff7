import sim
import ./helpers { made_allowed }
import ./notation
import ./problems { BadLine, Problem }

type Outcome = accepted(Table) | refused(BadLine)

fn expect_plain_table(text: Str) {
  expect (Outcome.accepted(parse_table(text)) catch bad { :refused(bad) })
    == (Outcome.accepted(table_model.parse_slowly(text)) catch bad { :refused(bad) })
}

fn any_entry() -> Candidate {
  range = Range.around(Address(Sim.below(1 << 32)), PrefixLength(Sim.below(33)))
  Candidate { range, rp: Address(Sim.below(1 << 32)) }
}

fn any_line(entry: Candidate) -> Text {
  length = entry.range.length
  first = notation.address_text(entry.range.first)
  rp = notation.address_text(entry.rp)
  match Sim.below(20) {
    0 => sim.one_of(["", "# a note", "225.0.0.0/8 1.1.1.1 # a note", "225.0.0.0/008 1.1.1.1"])
    1 => "{first}/{length}{sim.one_of(["  ", "\t"])}{rp}"
    2 => " {first}/{length} {rp}\r"
    3 => "{first}/{length} {rp} preferred"
    else => "{first}/{length} {rp}"
  }
}

test "generated tables are read as the plain parser reads them" (count: u8) {
  text = List.filled_by(count, _ => any_line(made_allowed(any_entry()))).join("\n")
  trace(text)
  _ = parse_table(text)  // If it were refused, the later lines wouldn't be compared.
  expect_plain_table("{sim.one_of(["", layout.byte_order_mark])}{text}{sim.one_of(["", "\n"])}")
}

test "the two agree on any entry, wherever it stands among allowed ones" (entry: Candidate) {
  var lines = List.filled_by(Sim.below(2 * capacity), _ => any_line(made_allowed(any_entry())))
  lines.insert(Sim.below(lines.size + 1), any_line(entry))
  expect_plain_table("{lines.join("\n")}{sim.one_of(["", "\n"])}")
}

test "the two agree whichever byte is changed" {
  line =
    each("224.0.0.0/4 1.2.3.4\n", "239.1.2.128/25 10.0.0.1\n", "224.0.0.0/4 1.2.3.4 preferred\n")
  for at in 0..line.size {
    for byte in "\n\t #./0139:x".bytes {
      expect_plain_table("{line[..at]}{Char(byte)}{line[at + 1..]}1.1.1.1\n")
      expect_plain_table("{line[..at]}{Char(byte)}{line[at + 1..]}")
    }
  }
}

test "a bad line has its number in the whole table" {
  before = each(0, capacity - 1, capacity, 600)
  (line, problem) = each(
    ("239.1.0.0/8 10.0.0.1", Problem.stray_bits),
    ("139.1.0.0/16 10.0.0.1", Problem.not_multicast),
    ("239.1.0.0/16 0.0.0.0", Problem.not_unicast),
  )

  after = each("", "\n", "\r\n", " # a note\n", "\noops\n", "\n0.0.0.0/0 0.0.0.0\n")
  text = "{"239.0.0.0/8 10.0.0.1\n".repeat(before)}{line}{after}"
  _ = parse_table(text) catch bad {
    expect bad == BadLine { number: before + 1, problem }
    return
  }

  panic("it should have failed")
}

// The proofs would also pass if the shortcut left every line to the plain parser, which is slower.
test "the shortcut reads every line that's written in the usual way" (candidates: List<Candidate>) {
  entries = candidates.first_items(capacity).map(made_allowed)
  text = entries
    .map(entry => {
      first = notation.address_text(entry.range.first)
      "{first}/{entry.range.length} {notation.address_text(entry.rp)}\n"
    })
    .join("")

  var lines = Lines.new(), shortcut = Shortcut {}
  _ = lines.advance(text)
  shortcut.read(text, lines)
  for line, entry in entries { expect shortcut.entry(line) == entry }
}
