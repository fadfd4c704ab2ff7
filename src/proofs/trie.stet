// What a search finds, and why building the trie makes that the right label.
part of trie

// A slot's depth is 0 in the root, and at a node it's one more than the level that it's kept in.
// This is how many addresses a slot stands for.
spec fn span(depth: Int) -> Int {
  if depth <= 0 { 1 << 15 } else if depth == 1 { 1 << 10 } else if depth == 2 { 1 << 5 } else { 1 }
}

// A block is the slots of the root, or the children of one node. It has this many slots, which
// stand for `width` addresses.
spec fn child_count(depth: Int) -> Int {
  if depth == 0 { 1 << root_bits } else { node_size }
}

spec fn width(depth: Int) -> Int {
  if depth == 0 { 1 << 32 } else { span(depth - 1) }
}

spec fn is_block(depth: Int, end: Int) -> Bool {
  0 <= depth <= 3 and width(depth) <= end <= 1 << 32 and end % width(depth) == 0
}

// Returns an address's slot in its block.
spec fn child_of(address: Int, depth: Int) -> Int {
  require address >= 0
  claim 0 <= result < child_count(depth)

  if depth == 0 { return address / (1 << 15) % (1 << root_bits) }
  if depth == 1 {
    address / (1 << 10) % 32
  } else if depth == 2 {
    address / 32 % 32
  } else {
    address % 32
  }
}

spec fn ones_before(mask: u64, end: Int) -> Int {
  decreases end
  claim 0 <= result <= max(end, 0)

  if end <= 0 { 0 } else { ones_before(mask, end - 1) + Int(has_bit(mask, end - 1)) }
}

// Returns where a node's child is in the next level.
spec fn position_of(node: Slot, child: Int) -> Int {
  Int(node >> 32) + ones_before(node, child + 1)
}

spec fn leads_to(node: Slot, level: [Slot], children: [Slot]) -> Bool {
  is_node(node) and every k in 0..children.size { level.get(position_of(node, k)) == children[k] }
}

// Returns the label that a search finds from this slot on, or none if it gets lost.
spec fn search(levels: [[Slot]], slot: Slot, depth: Int, address: Address) -> Int? {
  decreases 3 - depth

  if not is_node(slot) { return Int(slot / 2) }
  if depth >= 3 { return none }
  level = try levels.get(depth)
  child = try level.get(position_of(slot, child_of(address, depth + 1)))
  search(levels, child, depth + 1, address)
}

spec fn Trie.search(self, address: Address) -> Int? {
  search(@levels, @root[address >> (32 - root_bits)], 0, address)
}

// A search from this slot on finds the address's label.
spec fn Trie.is_on_the_way(self, slot: Slot, depth: Int, address: Address) -> Bool {
  search(@levels, slot, depth, address) is some(label) and label == @search(address)
}

// Returns the label of the last of the first `count` entries that contains the address, or 0.
spec fn last_label(entries: [Entry], count: Int, address: Address) -> Int {
  decreases count

  entry = entries.get(count - 1) else return 0
  if entry.range.covers(address) { entry.label } else { last_label(entries, count - 1, address) }
}

// The block is right for the first `count` entries.
spec fn has_labels(
  levels: [[Slot]],
  children: [Slot],
  depth: Int,
  end: Int,
  entries: [Entry],
  count: Int,
) -> Bool {
  children.size == child_count(depth) and every address: Address {
    if end - width(depth) <= address < end {
      search(levels, children[child_of(address, depth)], depth, address)
        == last_label(entries, count, address)
    }
  }
}

spec fn is_sorted(entries: [Entry]) -> Bool {
  every j in 0..entries.size {
    every i in 0..j { entries[i].range.order() < entries[j].range.order() }
  }
}

spec fn next_start(entries: [Entry], next: Int) -> Int {
  if 0 <= next < entries.size { entries[next].range.first } else { 1 << 32 }
}

// The next entry comes after the block, or else is in it. If that's a node's, it's only a part.
spec fn is_next_inside(entries: [Entry], next: Int, depth: Int, end: Int) -> Bool {
  0 <= next <= entries.size
    and (next_start(entries, next) >= end
      or next < entries.size
        and next_start(entries, next) >= end - width(depth)
        and (depth == 0 or entries[next].range.length > root_bits + (depth - 1) * node_bits))
}

spec fn are_inside(entries: [Entry], from: Int, to: Int, start: Int, end: Int) -> Bool {
  0 <= from <= to <= entries.size and every i in from..to {
    start <= entries[i].range.first
      and entries[i].range.first + (1 << (32 - entries[i].range.length)) <= end
  }
}

spec fn has_no_node_from(children: [Slot], depth: Int, end: Int, from: Int) -> Bool {
  children.size == child_count(depth) and every address: Address {
    if from <= address < end { not is_node(children[child_of(address, depth)]) }
  }
}

spec fn has_grown(levels: [[Slot]], before: [[Slot]]) -> Bool {
  levels.size == 3
    and before.size == 3
    and every depth in 0..3 { before[depth].is_prefix_of(levels[depth]) }
}

// Of two ranges that overlap, the later one is inside the other.
proof fn later_is_narrower(a: Range, b: Range, address: Address) {
  claim if a.order() < b.order() and a.covers(address) and b.covers(address) { a.length < b.length }
}

proof fn last_is_narrowest(entries: [Entry], count: Int, address: Address) {
  require is_sorted(entries), 0 <= count <= entries.size
  require every i in count..entries.size { not entries[i].range.covers(address) }
  decreases count
  claim is_right_label(last_label(entries, count, address), entries, address)

  if count == 0 { return }
  last = entries[count - 1].range
  if last.covers(address) {
    prove every i in 0..entries.size {
      if entries[i].range.covers(address) { entries[i].range.length <= last.length }
    } by {
      later_is_narrower(entries[i].range, last, address)
    }
  } else {
    last_is_narrowest(entries, count - 1, address)
  }
}

proof fn others_keep_their_label(
  entries: [Entry],
  from: Int,
  to: Int,
  start: Int,
  end: Int,
  address: Address,
) {
  require are_inside(entries, from, to, start, end), not start <= address < end
  decreases to
  claim last_label(entries, to, address) == last_label(entries, from, address)

  if from < to {
    others_keep_their_label(entries, from, to - 1, start, end, address)
  }
}

proof fn search_survives(
  before: [[Slot]],
  levels: [[Slot]],
  slot: Slot,
  depth: Int,
  address: Address,
) {
  require has_grown(levels, before), search(before, slot, depth, address) is not none
  decreases 3 - depth
  claim search(levels, slot, depth, address) == search(before, slot, depth, address)

  if is_node(slot) {
    child = before[depth][position_of(slot, child_of(address, depth + 1))]
    search_survives(before, levels, child, depth + 1, address)
  }
}

proof fn labels_survive(
  before: [[Slot]],
  levels: [[Slot]],
  children: [Slot],
  depth: Int,
  end: Int,
  entries: [Entry],
  count: Int,
) {
  require has_grown(levels, before), has_labels(before, children, depth, end, entries, count)
  claim has_labels(levels, children, depth, end, entries, count)

  prove every address: Address {
    if end - width(depth) <= address < end {
      search(levels, children[child_of(address, depth)], depth, address)
        == last_label(entries, count, address)
    }
  } by {
    search_survives(before, levels, children[child_of(address, depth)], depth, address)
  }
}

proof fn later_entry_is_inside(entries: [Entry], from: Int, to: Int, depth: Int, end: Int) {
  require is_block(depth, end), is_sorted(entries), 0 <= from <= to <= entries.size
  require is_next_inside(entries, from, depth, end)
  claim is_next_inside(entries, to, depth, end)

  if from < to < entries.size and entries[to].range.first < end and depth > 0 {
    prove entries[from].range.order() < entries[to].range.order()
    range = entries[to].range
    prove range.length > root_bits + (depth - 1) * node_bits by { cases depth, range.length }
  }
}

// A range that's at least as wide as a slot has a row of whole slots.
proof fn range_spans_children(range: Range, depth: Int, end: Int) {
  require is_block(depth, end), end - width(depth) <= range.first < end
  require depth == 0 or range.length > root_bits + (depth - 1) * node_bits
  require range.length <= root_bits + depth * node_bits

  spec at = child_of(range.first, depth)
  spec count = 1 << (root_bits + depth * node_bits - range.length)
  claim at == (Int(range.first) >> (32 - root_bits - depth * node_bits)) & (child_count(depth) - 1)

  claim at + count <= child_count(depth) and range.first + (1 << (32 - range.length)) <= end

  claim every address: Address {
    if end - width(depth) <= address < end {
      range.covers(address) == (at <= child_of(address, depth) < at + count)
    }
  }
}

// A range that's narrower than a slot is in just one, which becomes a node.
proof fn range_is_in_child(range: Range, depth: Int, end: Int, done: Int) {
  require is_block(depth, end),
    end - width(depth) <= done <= range.first < end,
    done % span(depth) == 0
  require range.length > root_bits + depth * node_bits

  spec bits_left = 32 - root_bits - depth * node_bits
  spec prefix = Int(range.first) >> bits_left
  spec below_end = (prefix + 1) << bits_left
  claim depth < 3
  claim is_block(depth + 1, below_end)
  claim done <= below_end - span(depth) <= range.first < below_end <= end
  claim prefix & (child_count(depth) - 1)
    == child_of(range.first, depth)
    == child_of(below_end - 1, depth)
}

proof fn one_child_has_block(depth: Int, end: Int, below_end: Int, address: Address) {
  require is_block(depth, end),
    is_block(depth + 1, below_end),
    end - width(depth) < below_end <= end
  claim end - width(depth) <= below_end - span(depth)
  claim if end - width(depth) <= address < end {
    (child_of(address, depth) == child_of(below_end - 1, depth))
      == (below_end - span(depth) <= address < below_end)
  }
}

proof fn label_is_added(
  levels: [[Slot]],
  before: [Slot],
  children: [Slot],
  depth: Int,
  end: Int,
  entries: [Entry],
  next: Int,
  done: Int,
) {
  require 0 <= next < entries.size, has_labels(levels, before, depth, end, entries, next)
  require has_no_node_from(before, depth, end, done),
    done >= end - width(depth),
    children.size == before.size
  require every address: Address {
    if end - width(depth) <= address < end {
      children[child_of(address, depth)]
        == if entries[next].range.covers(address) {
          Slot(entries[next].label) * 2
        } else {
          before[child_of(address, depth)]
        }
    }
  }

  claim has_labels(levels, children, depth, end, entries, next + 1)
  claim has_no_node_from(children, depth, end, done)
}

proof fn label_is_inherited(
  levels: [[Slot]],
  children: [Slot],
  below: [Slot],
  depth: Int,
  end: Int,
  below_end: Int,
  entries: [Entry],
  count: Int,
) {
  require is_block(depth, end),
    is_block(depth + 1, below_end),
    end - width(depth) < below_end <= end
  require has_labels(levels, children, depth, end, entries, count)

  spec parent = children[child_of(below_end - 1, depth)]

  require not is_node(parent), below.size == node_size, every child in below { child == parent }

  claim has_labels(levels, below, depth + 1, below_end, entries, count)

  prove every address: Address {
    if below_end - span(depth) <= address < below_end {
      search(levels, below[child_of(address, depth + 1)], depth + 1, address)
        == last_label(entries, count, address)
    }
  }
}

proof fn node_is_added(
  levels: [[Slot]],
  before: [Slot],
  children: [Slot],
  below: [Slot],
  depth: Int,
  end: Int,
  below_end: Int,
  entries: [Entry],
  from: Int,
  to: Int,
) {
  require is_block(depth, end),
    is_block(depth + 1, below_end),
    end - width(depth) < below_end <= end
  require has_labels(levels, before, depth, end, entries, from)
  require has_labels(levels, below, depth + 1, below_end, entries, to)
  require are_inside(entries, from, to, below_end - span(depth), below_end)
  require has_no_node_from(before, depth, end, below_end)

  spec at = child_of(below_end - 1, depth)

  require children.size == before.size, children == before.with_item_at(at, children[at])
  require levels.size == 3, leads_to(children[at], levels[depth], below)

  claim has_labels(levels, children, depth, end, entries, to)
  claim has_no_node_from(children, depth, end, below_end)

  prove every address: Address {
    if end - width(depth) <= address < end {
      search(levels, children[child_of(address, depth)], depth, address)
        == last_label(entries, to, address)
    }
  } by {
    one_child_has_block(depth, end, below_end, address)
    if not below_end - span(depth) <= address < below_end {
      others_keep_their_label(entries, from, to, below_end - span(depth), below_end, address)
    }
  }

  prove every address: Address {
    if below_end <= address < end { not is_node(children[child_of(address, depth)]) }
  } by {
    one_child_has_block(depth, end, below_end, address)
  }
}

// Where no run starts, each child is the same as the one before.
proof fn run_goes_on(run_starts: u64, children: [Slot], from: Int, to: Int) {
  require 0 <= from <= to <= children.size
  require every k in from..to {
    k > 0 and not has_bit(run_starts, k) and children[k] == children[k - 1]
  }

  decreases to
  claim ones_before(run_starts, to) == ones_before(run_starts, from)
  claim every k in from..to {
    ones_before(run_starts, k + 1) == ones_before(run_starts, from)
      and children[k] == children[from - 1]
  }

  if from < to { run_goes_on(run_starts, children, from, to - 1) }
}

proof fn node_has_parts(node: Slot, base: u32, run_starts: u32) {
  require node == (Slot(base) << 32) | Slot(run_starts)
  claim is_node(node) == has_bit(run_starts, 0)
  claim every k in 0..32 {
    position_of(node, k) == base + ones_before(run_starts, k + 1)
  }

  prove node >> 32 == base
  prove every k in 0..32 { has_bit(node, k) == has_bit(run_starts, k) }
}

proof fn shift_counts_ones(node: Slot, child: Int) {
  require 0 <= child < 32
  decreases child
  claim (node <<% (63 - child)).count_ones() == ones_before(node, child + 1)

  if child > 0 { shift_counts_ones(node, child - 1) }
}
