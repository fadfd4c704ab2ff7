// Turns lines of groups into lines of answers.
part proofs/answers

import ./answer_format
import ./batch { Batch, Finder, no_range }
import ./layout
import ./lines { Lines, Rows, copy_is_faithful, is_line, starts_with_address }
import ./notation
import ./output { Output }
import ./printer { Printer }
import ./problems { BadLine }
import ./ranges { Address }

// Adds the answer for each line of the text to `output`, as far as the first bad one, and returns
// the number of lines. The text ends with LF.
pub fn answer_lines(text: [u8], edit output: Output, finder: any Finder) -> Int {
  spec all = text.parts('\n')[..text.parts('\n').size - 1]
  spec before = (old output).bytes()
  claim if succeeds {
    result == all.size
      and are_good(all)
      and output.bytes() == before + answers_to(groups_on(all), finder)
  }

  claim if fails bad {
    is_first_bad(all, bad.number - 1)
      and output.bytes() == before + answers_to(groups_on(all[..bad.number - 1]), finder)
  }

  claim never panics
  claim terminates

  var lines = Lines.new(), rows = Rows {}, batch = Batch {}, printer = Printer.new()
  var lines_before = 0
  while lines.advance(text) {
    // What's left of the text is the lines that haven't been answered.
    invariant text[lines.end()..].parts('\n') == text.parts('\n')[lines_before..]
    invariant output.bytes() == before + answers_to(groups_on(all[..lines_before]), finder)
    decreases text.size - lines.end()

    proof lines_are_next_parts(text, lines, lines.count, text.parts('\n'), lines_before)
    spec some_lines = lines_in(text, lines)
    prove some_lines == all[lines_before..lines_before + lines.count]
    bad = read_groups(text, lines, edit rows, edit batch)
    finder.find(edit batch)
    printer.print(batch, rows, edit output)
    spec good = if bad is some(line) { line.number - 1 } else { lines.count }
    proof batch_is_answered(batch, batch.count, finder)
    prove all[..lines_before + good] == all[..lines_before] + some_lines[..good]
    proof answers_are_joined(all[..lines_before], some_lines[..good], finder)
    prove output.bytes() == before + answers_to(groups_on(all[..lines_before + good]), finder)
    if bad is some(line) { fail BadLine { ..line, number: lines_before + line.number } }
    lines_before += lines.count
  }

  lines_before
}

// A line has a group, or else nothing but space and a comment.
spec fn is_good(line: [u8]) -> Bool {
  layout.is_one_line(line) and (layout.uncommented(line).is_empty() or group_on(line) is not none)
}

spec fn group_on(line: [u8]) -> Address? { notation.address_in(layout.uncommented(line)) }

spec fn are_good(all: [[u8]]) -> Bool {
  every line in all { is_good(line) }
}

spec fn is_first_bad(all: [[u8]], at: Int) -> Bool {
  0 <= at < all.size and are_good(all[..at]) and not is_good(all[at])
}

spec fn groups_on(all: [[u8]]) -> [Address] {
  all.flat_map(line => if group_on(line) is some(group) { [group] } else { [] })
}

spec fn answers_to(groups: [Address], finder: any Finder) -> [u8] {
  groups.flat_map(group => answer_format.line_for(group, finder.answer_for(group)) + "\n")
}

// Puts the lines' groups in the batch, and their text in the rows. It stops at a bad line, and
// returns that.
fn read_groups(text: [u8], lines: Lines, edit rows: Rows, edit batch: Batch) -> BadLine? {
  proved require lines.are_in(text)
  spec all = lines_in(text, lines)
  claim every at in 0..batch.count { is_spelled(rows, at, batch.groups[at]) }
  claim if result is some(bad) {
    is_first_bad(all, bad.number - 1)
      and batch.groups[..batch.count] == groups_on(all[..bad.number - 1])
  } else {
    are_good(all) and batch.groups[..batch.count] == groups_on(all)
  }

  for line in 0..lines.count {
    invariant every n in 0..line { rows.has_copy(n, text, lines.start(n)) }

    rows.set(line, text, lines.start(line))
  }

  spec copied = rows
  rows.parse(lines.count, '\n', edit batch.groups)
  prove every n in 0..lines.count {
    rows.widths[n] == 0
      or is_spelled(rows, n, batch.groups[n])
        and all[n] == ip_dotted(batch.groups[n])
        and group_on(all[n]) == batch.groups[n]
  } by {
    if rows.widths[n] != 0 {
      copy_is_faithful(copied, n, text, lines.start(n), batch.groups[n], rows.widths[n], '\n')
      usual_line_has_group(
        text,
        lines.start(n),
        lines.start(n + 1),
        batch.groups[n],
        rows.widths[n],
      )
    }
  }

  batch.count = lines.count
  if not rows.has_refused(lines.count) {
    proof every_line_has_group(all, batch.groups[..batch.count])
    return none
  }

  // A line that has no group leaves a gap, so the later ones move up.
  batch.count = 0
  spec (widths, groups) = (rows.widths, batch.groups)
  for line in 0..lines.count {
    invariant batch.count <= line and are_good(all[..line])
    invariant every n in line..lines.count {
      rows.widths[n] == widths[n] and batch.groups[n] == groups[n]
    }

    invariant every at in 0..batch.count { is_spelled(rows, at, batch.groups[at]) }
    invariant batch.groups[..batch.count] == groups_on(all[..line])

    prove all[line] == lines.get(text, line)
    prove all[..line + 1] == all[..line] + [all[line]]
    var start = lines.start(line), width = rows.widths[line], group = batch.groups[line]
    var source = text
    if width == 0 {
      found = layout.content_of(lines.get(text, line)) catch problem {
        return BadLine { number: line + 1, problem }
      }

      content = found else continue
      group = notation.parse_group(content) catch problem {
        return BadLine { number: line + 1, problem }
      }

      proof address_fits_row(group)
      (source, start, width) = (content, 0, u8(content.size))
    }

    prove group_on(all[line]) == group and source[start..start + width] == ip_dotted(group)
    rows.set(batch.count, source, start)
    prove rows.row(batch.count)[..width] == source[start..start + width]
    rows.widths[batch.count] = width
    batch.groups[batch.count] = group
    batch.count += 1
  }

  none
}
