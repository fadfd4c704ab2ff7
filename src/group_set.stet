// A set of groups, which takes little room however wide its ranges are.
must not panic

part proofs/group_set

import ./ranges { Address, Range }

// The groups from `first` up to just before `end`.
data Span { first: Address, end: Int } where first < end <= 1 << 32

pub type GroupSet { spans: List<Span> }
  claim are_in_order(@spans)

pub spec fn GroupSet.has(self, group: Int) -> Bool { is_in_spans(group, @spans) }

pub spec fn is_in_ranges(group: Int, ranges: [Range]) -> Bool {
  any range in ranges {
    range.first <= group < range.first + (1 << (32 - range.length))
  }
}

// The ranges may overlap, repeat and come in any order.
pub fn GroupSet.new(take ranges: List<Range>) -> GroupSet {
  claim every group: Int { result.has(group) == is_in_ranges(group, old ranges) }

  ranges.sort_by_int(range => Int(range.first))
  var spans = List<Span>()
  for at, range in ranges {
    invariant every group: Int {
      is_in_spans(group, spans) == is_in_ranges(group, ranges[..at])
    }

    invariant spans.size == 0 or at > 0 and spans[spans.size - 1].first <= ranges[at - 1].first

    if spans.last() is some(last) and range.first <= last.end {
      spans[spans.size - 1] = Span { first: last.first, end: max(last.end, range.end()) }
    } else {
      spans.push(Span { first: range.first, end: range.end() })
    }
  }

  GroupSet { spans }
}

pub fn GroupSet.count(self) -> Int {
  claim result == range_list(0, 1 << 32).count(group => @has(group))

  proof sizes_add_up(@spans, 1 << 32)
  @spans.sum(span => span.end - span.first)
}

// Returns whether any of the groups is in the block.
pub fn GroupSet.meets(self, block: Range) -> Bool {
  claim result or every group in Int(block.first)..block.end() { not @has(group) }

  not @spans_in(block).is_empty()
}

// Returns the groups that are in the block, in order.
pub fn GroupSet.groups_in(self, block: Range) -> List<Address> {
  claim result == @members(block.first, block.end())

  var groups = List<Address>()
  spans = @spans_in(block)
  spec var done = Int(block.first)
  for at, span in spans {
    invariant done == if at == 0 { Int(block.first) } else { min(spans[at - 1].end, block.end()) }
    invariant groups == @members(block.first, done)

    from = Int(max(span.first, block.first))
    to = min(span.end, block.end())
    proof gap_adds_nothing(self, block.first, done, from)
    for group in from..to {
      invariant groups == @members(block.first, group)

      groups.push(Address(group))
    }

    spec done = to
  }

  proof gap_adds_nothing(self, block.first, done, block.end())
  groups
}

// The groups from `from` up to just before `to`, in order.
pub spec fn GroupSet.members(self, from: Int, to: Int) -> [Address] {
  decreases to - from

  if to <= from { return [] }
  @members(from, to - 1) + if @has(to - 1) { [Address.wrap(to - 1)] } else { [] }
}

fn GroupSet.spans_in(self, block: Range) -> [Span] {
  claim are_in_order(result)
  claim every span in result { block.first < span.end and span.first < block.end() }
  claim every group in Int(block.first)..block.end() { @has(group) == is_in_spans(group, result) }

  rest = @spans[@spans.partition_point(span => span.end <= block.first)..]
  rest[..rest.partition_point(span => span.first < block.end())]
}
