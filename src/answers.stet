// Turns lines of groups into lines of answers.
import ./batch { Batch, Finder }
import ./lines { Lines, Rows }
import ./notation { BadLine }
import ./printer { Printer }
import ./stream { Output }

// Adds the answer for each line of the text to `output`, as far as the first bad one, and returns
// the number of lines. The text ends with LF.
pub fn answer_lines(text: [u8], edit output: Output, finder: any Finder) -> Int {
  var lines = Lines.new(), rows = Rows {}, batch = Batch {}, printer = Printer.new()
  var lines_before = 0
  while lines.advance(text) {
    bad = read_groups(text, lines, edit rows, edit batch)
    finder.find(edit batch)
    printer.print(batch, rows, edit output)
    if bad is some(line) { fail BadLine { ..line, number: lines_before + line.number } }
    lines_before += lines.count
  }

  lines_before
}

// Puts the lines' groups in the batch, and their text in the rows. It stops at a bad line, and
// returns that.
fn read_groups(text: [u8], lines: Lines, edit rows: Rows, edit batch: Batch) -> BadLine? {
  for line in 0..lines.count { rows.set(line, text, lines.start(line)) }
  rows.parse(lines.count, '\n', edit batch.groups)
  batch.count = lines.count
  if not rows.has_refused(lines.count) { return none }

  // A line that has no group leaves a gap, so the later ones move up.
  batch.count = 0
  for line in 0..lines.count {
    var start = lines.start(line), width = rows.widths[line], group = batch.groups[line]
    var source = text
    if width == 0 {
      content = notation.content_of(lines.get(text, line)) else continue
      group = notation.parse_group(content) catch problem {
        return BadLine { number: line + 1, problem }
      }

      (source, start, width) = (content, 0, u8(content.size))
    }

    rows.set(batch.count, source, start)
    rows.widths[batch.count] = width
    batch.groups[batch.count] = group
    batch.count += 1
  }

  none
}
