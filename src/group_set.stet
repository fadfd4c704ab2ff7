// A set of groups, which takes little room however wide its ranges are.
import ./ranges { Address, Range }

// The groups from `first` up to just before `end`.
data Span { first: Address, end: Int } where first < end <= 1 << 32

// The spans are in order, and don't overlap.
pub type GroupSet { spans: List<Span> }

// The ranges may overlap, repeat and come in any order.
pub fn GroupSet.new(take ranges: List<Range>) -> GroupSet {
  ranges.sort_by_int(range => Int(range.first))
  var spans = List<Span>()
  for range in ranges {
    if spans.last() is some(last) and range.first <= last.end {
      spans[spans.size - 1] = Span { first: last.first, end: max(last.end, range.end()) }
    } else {
      spans.push(Span { first: range.first, end: range.end() })
    }
  }

  GroupSet { spans }
}

pub fn GroupSet.count(self) -> Int { @spans.sum(span => span.end - span.first) }

// Returns whether any of the groups is in the block.
pub fn GroupSet.meets(self, block: Range) -> Bool { not @spans_in(block).is_empty() }

// Returns the groups that are in the block, in order.
pub fn GroupSet.groups_in(self, block: Range) -> List<Address> {
  var groups = List<Address>()
  for span in @spans_in(block) {
    for group in Int(max(span.first, block.first))..min(span.end, block.end()) {
      groups.push(Address(group))
    }
  }

  groups
}

fn GroupSet.spans_in(self, block: Range) -> [Span] {
  rest = @spans[@spans.partition_point(span => span.end <= block.first)..]
  rest[..rest.partition_point(span => span.first < block.end())]
}
