// A bitwise trie that maps every address to a number, its label.
//
// The root branches on an address's first 17 bits, and the three levels below it on 5 bits each. A
// range's label is copied into every slot that the range spans, so a search never backtracks. A
// node stores each run of equal children just once, which keeps a large table in the cache.
import masks
import cpu/simd
import cpu/simd512
import ./batch { capacity, Count }
import ./ranges { Address, Range }

const root_bits = 17
const node_bits = 5
const node_size = 1 << node_bits

pub type Label = Size

pub data Entry { range: Range, label: Label }

// An even slot is twice a label. An odd one is a node, whose low half has a bit for each child that
// starts a run, as the first always does. Its runs are in the next level, and its high half is the
// position just before them.
type Slot = u64

// Each level starts with a 0, so that every run has a position before it. A search that has already
// found its label reads that.
pub type Trie { root: List<Slot>, levels: [List<Slot>; 3] } where root.size == 1 << root_bits

// The entries that haven't been put in the trie yet, and the levels so far.
type Builder { entries: [Entry], next: Size = 0, levels: [List<Slot>; 3] }

// Gives each address the label of the narrowest range that contains it, or 0 if none does.
pub fn Trie.new(entries: [Entry]) -> Trie {
  require every i in 1..entries.size { entries[i - 1].range.order() < entries[i].range.order() }
  tested claim every address: Address { is_right_label(result.label(address), entries, address) }

  var builder = Builder { entries, levels: [[0], [0], [0]] }

  // An entry adds at most one node to a level, and splits at most one run in three.
  for edit level in builder.levels { level.reserve(3 * entries.size) }
  var root = List.filled(1 << root_bits, Slot(0))
  builder.fill(edit root, 0, 1 << 32)
  Trie { root, levels: take builder.levels }
}

spec fn is_right_label(label: Int, entries: [Entry], address: Address) -> Bool {
  covering = entries.filter(entry => entry.range.covers(address))
  label == (covering.max_by(entry => entry.range.length)?.label else 0)
}

// Puts the entries that start before `end` in the children of the root, at depth 0, or of a node.
// A range comes before those inside it, so they overwrite its label, or inherit it.
simd fn Builder.fill(edit self, edit children: [Slot], depth: Int, end: Int) {
  bits_used = root_bits + depth * node_bits
  bits_left = 32 - bits_used
  while @entries.get(@next) is some(entry) and entry.range.first < end {
    range = entry.range
    prefix = Int(range.first) >> bits_left
    at = prefix & (children.size - 1)
    if range.length <= bits_used {
      children[at..at + (1 << (bits_used - range.length))].fill(Slot(entry.label) * 2)
      @next += 1
    } else {
      var below = [children[at]; node_size]
      @fill(edit below, depth + 1, (prefix + 1) << bits_left)
      children[at] = add_node(edit @levels[depth], below)
    }
  }
}

// Adds the children's runs to their level, and returns the node that leads to them.
inline fn add_node(edit level: List<Slot>, children: [Slot; node_size]) -> Slot {
  run_starts = masks.bitmask_x32(k => k == 0 or children[k] != children[k - 1])
  node = (Slot(u32(level.size - 1)) << 32) | Slot(run_starts)
  var left = u64(run_starts)
  while left != 0 {
    level.push(children[masks.first_set_bit(left)])
    left = masks.clear_first_set_bit(left)
  }

  node
}

pub inline fn Trie.label(self, address: Address) -> Int {
  var slot = @root[address >> (32 - root_bits)]
  for depth in 0..3 {
    if not is_node(slot) { break }
    slot = @levels[depth][Int(child_position(slot, depth, address))]
  }

  Int(slot / 2)
}

// Finds the labels of the first `count` addresses, rounded up to a multiple of 8. It takes them all
// down one level at a time, so no read waits for another, and nothing depends on a branch.
pub simd fn Trie.label_each(
  self,
  addresses: [Address; capacity],
  count: Count,
  edit labels: [u64; capacity],
) {
  tested claim every at in 0..count.round_up(8) { labels[at] == @label(addresses[at]) }

  simd512.enable()
  simd.enable_gathers()
  for row in 0..count.ceil_div(8) {
    at = row * 8
    var slots = [Slot(0); 8]
    for k in 0..8 { slots[k] = @root[addresses[at + k] >> (32 - root_bits)] }
    for k in 0..8 { labels[at + k] = slots[k] }
  }

  for depth in 0..3 {
    level = @levels[depth][..]
    for row in 0..count.ceil_div(8) {
      at = row * 8
      var slots = [Slot(0); 8], positions = [u64(0); 8], children = [Slot(0); 8]
      for k in 0..8 {
        slots[k] = labels[at + k]
        position = child_position(slots[k], depth, addresses[at + k])
        positions[k] = if is_node(slots[k]) { position } else { 0 }
      }

      for k in 0..8 { children[k] = level[Int(positions[k])] }
      for k in 0..8 {
        labels[at + k] = if is_node(slots[k]) { children[k] } else { slots[k] }
      }
    }
  }

  for at in 0..count.round_up(8) { labels[at] /= 2 }
}

inline fn is_node(slot: Slot) -> Bool { (slot & 1) != 0 }

// Counts the runs that start at or before the address's child, by shifting out the later ones.
inline fn child_position(node: Slot, depth: Int, address: Address) -> u64 {
  require 0 <= depth < 3

  children_after = ~(u64(address) >> ((2 - depth) * node_bits)) % node_size
  (node >> 32) + u64((node <<% Int(32 + children_after)).count_ones())
}
