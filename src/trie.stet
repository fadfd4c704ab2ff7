// A bitwise trie that maps every address to a number, its label.
//
// The root branches on an address's first 16 bits, and the two levels below it on 8 bits each. A
// range's label is copied into every slot that the range spans, so a search never backtracks, and
// always takes three reads.
import ./ranges { Address, Range }

const root_size = 1 << 16
const node_size = 1 << 8

pub type Label = Int where 0 <= it < 1 << 31

// `slots` has the root and then each node. A slot holds a label, or -n to lead to the node that
// starts at slot n * node_size. `prefixes` has the bits that lead to each node, and treats the root
// as 256 nodes in a row.
pub type Trie { slots: List<i32>, prefixes: ProofOnly<List<Prefix>> }
  claim @slots.size == @prefixes.size * node_size and @slots.size >= root_size
  claim every n in 0..root_size / node_size { @prefixes[n] == Prefix { value: n, length: 8 } }
  claim every at, slot in @slots {
    if slot < 0 {
      -slot < @prefixes.size
        and @prefixes[-slot] == prefix_at(@prefixes, at)
        and @prefixes[-slot].length < 32
    }
  }

// The leading bits of an address.
spec data Prefix { value: Int, length: Int }

// The bits that lead to a slot.
spec fn prefix_at(prefixes: [Prefix], at: Int) -> Prefix {
  node = prefixes.get(at / node_size) else return Prefix { value: 0, length: 0 }
  Prefix { value: node.value * node_size + at % node_size, length: node.length + 8 }
}

spec fn below(slots: [i32], at: Int, byte: Int) -> Int {
  slot = slots.get(at) else return at
  if slot < 0 { byte - slot * node_size } else { at }
}

// Where the search for an address ends.
spec fn position(slots: [i32], address: Address) -> Int {
  below(slots, below(slots, address / 65536, address / 256 % 256), address % 256)
}

pub spec fn Trie.label_of(self, address: Address) -> Int {
  @slots.get(position(@slots, address)) else 0
}

// Every address starts with the label 0.
pub fn Trie.new() -> Trie {
  claim every address: Address { result.label_of(address) == 0 }

  Trie {
    slots: List.filled(root_size, i32(0)),
    prefixes: proof_only(
      range_list(0, root_size / node_size).map(n => Prefix { value: n, length: 8 })
    ),
  }
}

pub inline fn Trie.label(self, address: Address) -> Int {
  claim result == @label_of(address) and result >= 0

  top = Int(address >> 16)
  middle = follow(top, @slots[top], u8.wrap(address >> 8))
  bottom = follow(middle, @slots[middle], u8.wrap(address))
  @slots[bottom]
}

// Returns the position of the slot's child for this byte, or the slot's own if it holds a label.
// A mask makes the choice, as the processor can't predict how deep a search will go.
inline fn follow(at: Size, slot: i32, byte: u8) -> Int {
  claim result == if slot < 0 { byte - slot * node_size } else { at }

  child = Int(byte) - Int(slot) * node_size
  at + ((child - at) & (Int(slot) >> 63))
}

// Gives the label to every address in the range.
pub fn Trie.assign(edit self, range: Range, label: Label) {
  claim every address: Address {
    @label_of(address) == if range.covers(address) { label } else { (old self).label_of(address) }
  }

  var at = Int(range.first >> 16), bits_used = 16
  if range.length > 16 {
    at = @split(at) + Int(u8.wrap(range.first >> 8))
    bits_used = 24
  }

  if range.length > 24 {
    at = @split(at) + Int(u8.wrap(range.first))
    bits_used = 32
  }

  span = 1 << (bits_used - range.length)

  // The range is aligned, so its slots are all in one node.
  prove if bits_used > 16 { at % node_size + span <= node_size }
  spec before = @slots
  @slots[at..at + span].fill(i32(label))
  prove every address: Address {
    @label_of(address)
      == if range.covers(address) { label } else { before[position(before, address)] }
  } by {
    // Each length makes the span a constant, which keeps the proof quick.
    cases range.length
  }
}

// Returns where the node below this slot starts. If there's none, it adds one that inherits the
// slot's label.
fn Trie.split(edit self, at: Int) -> Int {
  proved require 0 <= at < @slots.size and prefix_at(@prefixes, at).length < 32
  claim every address: Address { @label_of(address) == (old self).label_of(address) }
  claim (old @prefixes).is_prefix_of(@prefixes)
  claim @slots[at] < 0 and result == -@slots[at] * node_size
  claim every other, slot in old @slots { other == at or @slots[other] == slot }

  slot = @slots[at]
  if slot < 0 { return -Int(slot) * node_size }
  start = @slots.size
  @slots.grow_by(node_size, slot)
  @prefixes = proof_only(@prefixes + [prefix_at(@prefixes, at)])
  @slots[at] = i32(-(start / node_size))
  start
}
