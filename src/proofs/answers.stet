// Why answering a batch at a time gives the answers of a line at a time.
part of answers

spec fn lines_in(text: [u8], lines: Lines) -> [[u8]] {
  require lines.are_in(text)

  range_list(0, lines.count).map(n => text[lines.start(n)..lines.start(n + 1) - 1])
}

spec fn is_spelled(rows: Rows, at: Int, group: Address) -> Bool {
  0 <= at < batch.capacity and rows.row(at)[..rows.widths[at]] == ip_dotted(group)
}

proof fn lines_are_next_parts(text: [u8], lines: Lines, count: Int, parts: [[u8]], from: Int) {
  require lines.are_in(text), 0 <= count <= lines.count, 0 <= from < parts.size
  require lines.start(0) <= text.size, text[lines.start(0)..].parts('\n') == parts[from..]
  decreases count
  claim from + count < parts.size and lines.start(0) + count <= lines.start(count) <= text.size
  claim text[lines.start(count)..].parts('\n') == parts[from + count..]
  claim every n in 0..count {
    parts[from + n] == text[lines.start(n)..lines.start(n + 1) - 1]
  }

  if count == 0 { return }
  lines_are_next_parts(text, lines, count - 1, parts, from)
}

proof fn address_fits_row(address: Address) { claim ip_dotted(address).size <= 15 }

proof fn usual_line_has_group(text: [u8], start: Int, end: Int, group: Address, width: Int) {
  require is_line(text, start, end), starts_with_address(text[start..], group, width, '\n')
  claim text[start..end - 1] == ip_dotted(group) and group_on(text[start..end - 1]) == group

  ip_reads4(group)
}

proof fn every_line_has_group(all: [[u8]], groups: [Address]) {
  require all.size == groups.size, every n in 0..all.size { group_on(all[n]) == groups[n] }
  decreases all.size
  claim groups_on(all) == groups

  last = all.size - 1
  if last >= 0 { every_line_has_group(all[..last], groups[..last]) }
}

proof fn batch_is_answered(batch: Batch, count: Int, finder: any Finder) {
  require 0 <= count <= batch.count
  require every at in 0..batch.count {
    batch.lengths[at] <= no_range and batch.answer(at) == finder.answer_for(batch.groups[at])
  }

  decreases count
  claim printer.lines_for(batch, count) == answers_to(batch.groups[..count], finder)

  if count > 0 { batch_is_answered(batch, count - 1, finder) }
}

proof fn answers_are_joined(first: [[u8]], second: [[u8]], finder: any Finder) {
  claim answers_to(groups_on(first + second), finder)
    == answers_to(groups_on(first), finder) + answers_to(groups_on(second), finder)
}
