// The layout that tables, the file of groups and standard input share: lines, comments and space.
must not panic

import ./problems { Problem }

pub const byte_order_mark = "\u{feff}"

// Returns a line without its comment and the space around it, or none if nothing is left.
pub fn content_of(line: [u8]) -> [u8]? {
  claim succeeds == is_one_line(line)
  claim if succeeds and result is some(content) { content == uncommented(line) }
  claim if succeeds { (result is none) == uncommented(line).is_empty() }

  if line.trim().has('\r') { fail Problem.lone_cr }
  (start, rest) = line.cut('#')
  if rest is some(comment) and hides_a_line(comment) { fail Problem.other_break }
  content = start.trim()
  if content.is_empty() { none } else { content }
}

fn hides_a_line(comment: [u8]) -> Bool {
  claim result == has_other_break(comment)

  // Few comments have a byte that could start one, and one pass is much quicker than five searches.
  if comment.count(byte => byte is 0x0b | 0x0c | 0xc2 | 0xe2) == 0 { return false }
  comment.has('\u{b}')
    or comment.has('\u{c}')
    or comment.contains("\u{85}")
    or comment.contains("\u{2028}")
    or comment.contains("\u{2029}")
}

pub spec fn lines_of(text: [u8]) -> [[u8]] {
  start = if text.starts_with(byte_order_mark) { byte_order_mark.size } else { 0 }
  text[start..].parts('\n')
}

pub spec fn uncommented(line: [u8]) -> [u8] { line.cut('#').0.trim() }

// An editor may show what follows any line break as a line of its own, which a comment mustn't
// swallow.
pub spec fn is_one_line(line: [u8]) -> Bool {
  not line.trim().has('\r') and not (line.cut('#').1 is some(comment) and has_other_break(comment))
}

// Unicode's line breaks, apart from LF and CR. This checks `hides_a_line`, so they share no code.
spec fn has_other_break(text: [u8]) -> Bool {
  text.has('\u{b}')
    or text.has('\u{c}')
    or text.contains("\u{85}")
    or text.contains("\u{2028}")
    or text.contains("\u{2029}")
}
