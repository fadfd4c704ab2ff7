// Ranges of IPv4 group addresses.

// An IPv4 address as one number, so 224.0.0.1 is 0xe000_0001.
pub type Address = u32

pub type PrefixLength = u8 where it <= 32

// The addresses that share their first `length` bits with `first`.
pub data Range { first: Address, length: PrefixLength } where first % size_of(length) == 0

// Returns how many addresses a range with this prefix length has.
pub fn size_of(length: PrefixLength) -> Int { 1 << (32 - Int(length)) }

// Returns the range of this length that contains the address.
pub fn Range.around(address: Address, length: PrefixLength) -> Range {
  Range { first: Address(address - address % size_of(length)), length }
}

// A key that sorts ranges by their first address, and each before the ranges inside it.
pub fn Range.order(self) -> Int { Int(@first) * 64 + @length }

pub fn Range.contains(self, group: Address) -> Bool {
  claim result == @covers(group)

  Int(group ^ @first) < size_of(@length)
}

// What it means to contain a group, for claims.
pub spec fn Range.covers(self, group: Address) -> Bool {
  @first <= group < @first + (1 << (32 - @length))
}

pub proof fn equal_lengths_dont_overlap(a: Range, b: Range, group: Address) {
  claim if a.length == b.length and a.covers(group) and b.covers(group) { a == b }
}
