// Why a set's spans have each of its groups once.
part of group_set

spec fn are_in_order(spans: [Span]) -> Bool {
  every j in 0..spans.size {
    every i in 0..j { spans[i].end <= spans[j].first }
  }
}

spec fn is_in_spans(group: Int, spans: [Span]) -> Bool {
  any span in spans { span.first <= group < span.end }
}

proof fn gap_adds_nothing(set: GroupSet, from: Int, gap: Int, to: Int) {
  require from <= gap <= to, every group in gap..to { not set.has(group) }
  decreases to - gap
  claim set.members(from, to) == set.members(from, gap)

  if gap < to { gap_adds_nothing(set, from, gap, to - 1) }
}

proof fn sizes_add_up(spans: [Span], end: Int) {
  require are_in_order(spans), end >= 0, every span in spans { span.end <= end }
  decreases spans.size
  claim spans.sum(span => span.end - span.first)
    == range_list(0, end).count(group => is_in_spans(group, spans))

  if spans.size == 0 { return }

  last = spans[spans.size - 1]
  rest = spans[..spans.size - 1]
  sizes_add_up(rest, last.first)
  last_span_is_counted(spans, end)
}

proof fn last_span_is_counted(spans: [Span], end: Int) {
  require are_in_order(spans), spans.size > 0

  spec last = spans[spans.size - 1]

  require end >= last.first
  decreases end

  claim range_list(0, end).count(group => is_in_spans(group, spans))
    == range_list(0, last.first).count(group => is_in_spans(group, spans))
      + min(end, last.end)
      - last.first

  if end > last.first { last_span_is_counted(spans, end - 1) }
}

pub proof fn ranges_have_a_group(ranges: [Range]) {
  require not ranges.is_empty()
  claim range_list(0, 1 << 32).count(group => is_in_ranges(group, ranges)) >= 1

  prove is_in_ranges(range_list(0, 1 << 32)[ranges[0].first], ranges)
}
