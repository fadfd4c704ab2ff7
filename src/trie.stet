// A bitwise trie that maps every address to a number, its label.
//
// The root branches on an address's first 16 bits, and the two levels below it on 8 bits each. A
// range's label is copied into every slot that the range spans, so a search never backtracks, and
// always takes three reads.
import ./ranges { Address, Range }

const root_size = 1 << 16
const node_size = 1 << 8

pub type Label = Int where 0 <= it < 1 << 31

// `slots` has the root and then each node. A slot holds a label, or -n to lead to the node that
// starts at slot n * node_size.
pub type Trie { slots: List<i32> }

// Every address starts with the label 0.
pub fn Trie.new() -> Trie { Trie { slots: List.filled(root_size, i32(0)) } }

pub inline fn Trie.label(self, address: Address) -> Int {
  top = Int(address >> 16)
  middle = follow(top, @slots[top], u8.wrap(address >> 8))
  bottom = follow(middle, @slots[middle], u8.wrap(address))
  @slots[bottom]
}

// Returns the position of the slot's child for this byte, or the slot's own if it holds a label.
// A mask makes the choice, as the processor can't predict how deep a search will go.
inline fn follow(at: Int, slot: i32, byte: u8) -> Int {
  child = Int(byte) - Int(slot) * node_size
  at + ((child - at) & (Int(slot) >> 63))
}

// Gives the label to every address in the range.
pub fn Trie.assign(edit self, range: Range, label: Label) {
  var at = Int(range.first >> 16), bits_used = 16
  if range.length > 16 {
    at = @split(at) + Int(u8.wrap(range.first >> 8))
    bits_used = 24
  }

  if range.length > 24 {
    at = @split(at) + Int(u8.wrap(range.first))
    bits_used = 32
  }

  span = 1 << (bits_used - range.length)
  @slots[at..at + span].fill(i32(label))
}

// Returns where the node below this slot starts. If there's none, it adds one that inherits the
// slot's label.
fn Trie.split(edit self, at: Int) -> Int {
  slot = @slots[at]
  if slot < 0 { return -Int(slot) * node_size }
  start = @slots.size
  @slots.grow_by(node_size, slot)
  @slots[at] = i32(-(start / node_size))
  start
}
