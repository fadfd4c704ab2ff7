import sim
import ./notation

// Returns what the shortcut makes of some text, as an address and its width.
fn parse_one(text: [u8], ending: u8) -> (Address, Int)? {
  var rows = Rows {}, addresses = [Address(0); capacity]
  rows.set(0, text, 0)
  rows.parse(1, ending, edit addresses)
  if rows.widths[0] == 0 { none } else { (addresses[0], Int(rows.widths[0])) }
}

fn parse_plainly(text: [u8], ending: u8) -> (Address, Int)? {
  (before, some(_)) = text.cut(ending) else return none
  address = notation.parse_group(before) catch _ { return none }
  (address, before.size)
}

test "the shortcut reads every address" (address: Address, after: List<u8>) {
  text = notation.address_text(address)
  expect parse_one(concat([text, "\n", after]), '\n') == (address, text.size)
  expect parse_one(concat([text, "/", after]), '/') == (address, text.size)
  expect parse_one(text, '\n') is none
}

test "an octet is a number up to 255 with no leading zero" {
  place = each(0..4)
  for number in 0..1100 {
    for digits in 1..=3 {
      text =
        List.filled_by(4, i => if i == place { number.zero_pad(digits) } else { "12" }).join(".")
      expect parse_one("{text}\n", '\n') == parse_plainly("{text}\n", '\n')
    }
  }
}

test "the shortcut and the plain parser agree, whichever byte is changed" {
  line = each("1.2.3.4\n", "10.200.0.99\n", "255.249.199.100\n")
  for at in 0..line.size {
    for byte in 0..256 {
      var text = copy line.bytes
      text[at] = u8(byte)
      expect parse_one(text, '\n') == parse_plainly(text, '\n')
    }
  }
}

test "they also agree on jumbles of digits and dots" (size: u8) {
  pieces: List<Text> = ["0", "1", "25", "6", "1.", "0.", "255.", "99.", ".", "/", "\n", "7\n", ":"]
  text = List.filled_by(size % 10, _ => sim.one_of(pieces)).join("")
  trace(text)
  for ending in "\n/".bytes {
    expect parse_one(text, ending) == parse_plainly(text, ending)
  }
}

test "every line that ends is found, however long or short" (sizes: List<u8>, repeats: u8) {
  expected = sizes.map(size => "{"x".repeat(size % 3 * (size % 70))}\n").repeat(repeats % 20)
  text = "{expected.join("")}unfinished"
  var lines = Lines.new(), found = List<Text>()
  while lines.advance(text) {
    for line in 0..lines.count { found.push("{lines.get(text, line).utf8_lossy()}\n") }
  }

  expect found == expected
}

test "a text can be nothing but ends of lines" {
  size = each(63, 64, capacity - 1, capacity, capacity + 1, 1000)
  text = "\n".repeat(size)
  var lines = Lines.new(), found = 0
  while lines.advance(text) { found += lines.count }
  expect found == size
}
