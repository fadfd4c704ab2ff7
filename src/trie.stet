// A bitwise trie that maps every address to a number, its label.
//
// The root branches on an address's first 17 bits, and the three levels below it on 5 bits each. A
// range's label is copied into every slot that the range spans, so a search never backtracks. A
// node stores each run of equal children just once, which keeps a large table in the cache.
must not panic

part proofs/trie

import masks
import cpu/simd
import cpu/simd512
import ./batch { capacity, Count }
import ./ranges { Address, Range }

const root_bits = 17
const node_bits = 5
const node_size = 1 << node_bits

pub type Label = Size

pub data Entry { range: Range, label: Label }

// An even slot is twice a label. An odd one is a node, whose low half has a bit for each child that
// starts a run, as the first always does. Its runs are in the next level, and its high half is the
// position just before them.
type Slot = u64

// Each level starts with a 0, so that every run has a position before it. A search that has already
// found its label reads that.
pub type Trie { root: List<Slot>, levels: [List<Slot>; 3] } where root.size == 1 << root_bits
  claim every depth in 0..3 { @levels[depth].size > 0 }
  // No search leaves the lists, or ends at a node.
  claim every address: Address { @search(address) is not none }

// The entries that haven't been put in the trie yet, and the levels so far.
type Builder { entries: [Entry], next: Size = 0, levels: [List<Slot>; 3] }

// Gives each address the label of the narrowest range that contains it, or 0 if none does.
pub fn Trie.new(entries: [Entry]) -> Trie {
  proved require every i in 1..entries.size {
    entries[i - 1].range.order() < entries[i].range.order()
  }

  claim every address: Address { is_right_label(result.label(address), entries, address) }

  var builder = Builder { entries, levels: [[0], [0], [0]] }

  // An entry adds at most one node to a level, and splits at most one run in three.
  for edit level in builder.levels { level.reserve(3 * entries.size) }
  var root = List.filled(1 << root_bits, Slot(0))
  builder.fill(edit root, 0, 1 << 32)
  prove every address: Address {
    is_right_label(last_label(entries, entries.size, address), entries, address)
  } by {
    last_is_narrowest(entries, entries.size, address)
  }

  Trie { root, levels: take builder.levels }
}

pub spec fn is_right_label(label: Int, entries: [Entry], address: Address) -> Bool {
  (label == 0 and every entry in entries { not entry.range.covers(address) })
    or any entry in entries {
      label == entry.label and is_narrowest(entry.range, entries, address)
    }
}

pub spec fn is_narrowest(range: Range, entries: [Entry], address: Address) -> Bool {
  range.covers(address) and every other in entries {
    if other.range.covers(address) { other.range.length <= range.length }
  }
}

// Puts the entries that start before `end` in the children of the root, at depth 0, or of a node.
// A range comes before those inside it, so they overwrite its label, or inherit it.
simd fn Builder.fill(edit self, edit children: [Slot], depth: Int, end: Int) {
  require 0 <= depth <= 3
  spec start = end - width(depth)
  proved require is_block(depth, end) and children.size == child_count(depth)
  proved require is_sorted(@entries) and is_next_inside(@entries, @next, depth, end)
  proved require every child in children { not is_node(child) }
  proved require has_labels(@levels, children, depth, end, @entries, @next)
  proved require every below in depth..3 { 0 < @levels[below].size <= start + 1 }
  claim @entries == old @entries and next_start(@entries, @next) >= end
  claim old @next <= @next <= @entries.size
  claim terminates
  claim has_labels(@levels, children, depth, end, @entries, @next)
  claim are_inside(@entries, old @next, @next, start, end)
  claim has_grown(@levels, old @levels)
  claim every level in 0..3 {
    @levels[level].size <= if level < depth { (old @levels)[level].size } else { end + 1 }
  }

  decreases 3 - depth

  bits_used = root_bits + depth * node_bits
  bits_left = 32 - bits_used

  // The nodes so far are all for addresses before this.
  spec var done = start
  while @entries.get(@next) is some(entry) and entry.range.first < end {
    decreases @entries.size - @next

    // Each address has the label of the last entry so far that contains it.
    invariant has_labels(@levels, children, depth, end, @entries, @next)
    invariant start <= done <= end and done % span(depth) == 0
    invariant done <= next_start(@entries, @next)
    invariant is_next_inside(@entries, @next, depth, end)
    invariant has_no_node_from(children, depth, end, done)
    invariant every level in 0..3 {
      @levels[level].size <= if level < depth { (old @levels)[level].size } else { done + 1 }
    }

    range = entry.range
    prefix = Int(range.first) >> bits_left
    at = prefix & (children.size - 1)
    spec before = children
    spec next = @next
    if range.length <= bits_used {
      proof range_spans_children(range, depth, end)
      children[at..at + (1 << (bits_used - range.length))].fill(Slot(entry.label) * 2)
      @next += 1
      proof label_is_added(@levels, before, children, depth, end, @entries, next, done)
    } else {
      spec below_end = (prefix + 1) << bits_left
      proof range_is_in_child(range, depth, end, done)
      var below = [children[at]; node_size]
      proof label_is_inherited(@levels, children, below, depth, end, below_end, @entries, next)
      @fill(edit below, depth + 1, (prefix + 1) << bits_left)
      spec filled = @levels
      children[at] = add_node(edit @levels[depth], below)
      proof labels_survive(filled, @levels, below, depth + 1, below_end, @entries, @next)
      proof node_is_added(
        @levels, before, children, below, depth, end, below_end, @entries, next, @next,
      )
      spec done = below_end
    }

    proof later_entry_is_inside(@entries, next, @next, depth, end)
  }
}

// Adds the children's runs to their level, and returns the node that leads to them.
inline fn add_node(edit level: List<Slot>, children: [Slot; node_size]) -> Slot {
  proved require 0 < level.size <= 1 << 32
  claim (old level).is_prefix_of(level) and level.size <= old level.size + node_size
  claim leads_to(result, level, children)

  run_starts = masks.bitmask_x32(k => k == 0 or children[k] != children[k - 1])
  node = (Slot(u32(level.size - 1)) << 32) | Slot(run_starts)
  var left = u64(run_starts)
  spec base = level.size - 1
  spec var from = 0
  while left != 0 {
    invariant every k in 0..64 { has_bit(left, k) == (k >= from and has_bit(run_starts, k)) }
    invariant level.size == base + 1 + ones_before(run_starts, from)
    invariant every k in 0..from {
      level.get(base + ones_before(run_starts, k + 1)) == children[k]
    }

    spec first = masks.first_set_bit(left)
    proof run_goes_on(run_starts, children, from, first)
    level.push(children[masks.first_set_bit(left)])
    left = masks.clear_first_set_bit(left)
    spec from = first + 1
  }

  proof node_has_parts(node, u32(base), run_starts)
  node
}

pub inline fn Trie.label(self, address: Address) -> Int {
  claim result == @search(address)

  var slot = @root[address >> (32 - root_bits)]
  for depth in 0..3 {
    invariant @is_on_the_way(slot, depth, address)

    if not is_node(slot) { break }
    slot = @levels[depth][Int(child_position(slot, depth, address))]
  }

  Int(slot / 2)
}

// Finds the labels of the first `count` addresses, rounded up to a multiple of 8. It takes them all
// down one level at a time, so no read waits for another, and nothing depends on a branch.
pub simd fn Trie.label_each(
  self,
  addresses: [Address; capacity],
  count: Count,
  edit labels: [u64; capacity],
) {
  claim every at in 0..count.round_up(8) { labels[at] == @label(addresses[at]) }
  claim every at in count.round_up(8)..capacity { labels[at] == (old labels)[at] }

  simd512.enable()
  simd.enable_gathers()
  for row in 0..count.ceil_div(8) {
    invariant every i in 0..row * 8 { @is_on_the_way(labels[i], 0, addresses[i]) }

    at = row * 8
    var slots = [Slot(0); 8]
    for k in 0..8 { slots[k] = @root[addresses[at + k] >> (32 - root_bits)] }
    for k in 0..8 { labels[at + k] = slots[k] }
  }

  for depth in 0..3 {
    level = @levels[depth][..]
    for row in 0..count.ceil_div(8) {
      invariant every i in 0..row * 8 { @is_on_the_way(labels[i], depth + 1, addresses[i]) }
      invariant every i in row * 8..count.round_up(8) {
        @is_on_the_way(labels[i], depth, addresses[i])
      }

      at = row * 8
      var slots = [Slot(0); 8], positions = [u64(0); 8], children = [Slot(0); 8]
      for k in 0..8 {
        slots[k] = labels[at + k]
        position = child_position(slots[k], depth, addresses[at + k])
        positions[k] = if is_node(slots[k]) { position } else { 0 }
      }

      for k in 0..8 { children[k] = level[Int(positions[k])] }
      for k in 0..8 {
        labels[at + k] = if is_node(slots[k]) { children[k] } else { slots[k] }
      }
    }
  }

  for at in 0..count.round_up(8) {
    invariant every i in 0..at { labels[i] == @label(addresses[i]) }

    labels[at] /= 2
  }
}

inline fn is_node(slot: Slot) -> Bool { (slot & 1) != 0 }

// Counts the runs that start at or before the address's child, by shifting out the later ones.
inline fn child_position(node: Slot, depth: Int, address: Address) -> u64 {
  require 0 <= depth < 3
  claim result == position_of(node, child_of(address, depth + 1))

  proof shift_counts_ones(node, child_of(address, depth + 1))
  children_after = ~(u64(address) >> ((2 - depth) * node_bits)) % node_size
  (node >> 32) + u64((node <<% Int(32 + children_after)).count_ones())
}
