// Ranges of IPv4 group addresses.

// An IPv4 address as one number, so 224.0.0.1 is 0xe000_0001.
pub type Address = u32

pub type PrefixLength = u8 where it <= 32

// The addresses that share their first `length` bits with `first`.
pub data Range { first: Address, length: PrefixLength } where first % size_of(length) == 0

pub const multicast = Range { first: 0xe000_0000, length: 4 }

// Returns whether a router could have this address.
pub fn is_unicast(address: Address) -> Bool {
  // Asking which side of 127 it's on would take a branch that the processor couldn't predict.
  octet = address >> 24
  1 <= octet <= 223 and octet != 127
}

// Returns how many addresses a range with this prefix length has.
pub fn size_of(length: PrefixLength) -> Int { 1 << (32 - Int(length)) }

// Returns the range of this length that contains the address.
pub fn Range.around(address: Address, length: PrefixLength) -> Range {
  Range { first: Address(address - address % size_of(length)), length }
}

// Returns the number just past the range's last address.
pub fn Range.end(self) -> Int { @first + size_of(@length) }

// A key that sorts ranges by their first address, and each before the ranges inside it.
pub fn Range.order(self) -> Int { Int(@first) * 64 + @length }

pub fn Range.contains(self, group: Address) -> Bool {
  claim result == @covers(group)

  Int(group ^ @first) < size_of(@length)
}

// Returns whether the whole range is inside the multicast block.
pub fn Range.is_multicast(self) -> Bool {
  @length >= multicast.length and multicast.contains(@first)
}

// What it means to contain a group, for claims.
pub spec fn Range.covers(self, group: Address) -> Bool {
  @first <= group < @first + (1 << (32 - @length))
}

pub proof fn equal_lengths_dont_overlap(a: Range, b: Range, group: Address) {
  claim if a.length == b.length and a.covers(group) and b.covers(group) { a == b }
}
