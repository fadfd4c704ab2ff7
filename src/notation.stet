// How addresses and ranges are read and written.
must not panic

import addr
import ./problems { Problem }
import ./ranges { Address, PrefixLength, Range }

pub fn parse_address(text: [u8]) -> Address? {
  claim result == address_in(text)

  some(:v4(address)) = addr.parse(text) else return none
  address
}

pub fn parse_group(text: [u8]) -> Address {
  claim if succeeds { result == address_in(text) } else { address_in(text) is none }

  parse_address(text) else fail Problem.bad_group
}

pub fn parse_range(text: [u8]) -> Range {
  claim if succeeds { result == range_in(text) } else { range_in(text) is none }

  (start, some(digits)) = text.cut('/') else fail Problem.bad_range
  first = parse_address(start) else fail Problem.bad_range
  number = digits.parse_digits(10) else fail Problem.bad_length
  length = PrefixLength.of(number) else fail Problem.bad_length
  range = Range.around(first, length)
  if range.first != first { fail Problem.stray_bits }
  range
}

pub fn address_text(address: Address) -> Text {
  claim result == ip_dotted(address)

  addr.Addr.v4(address).text()
}

pub fn range_text(range: Range) -> Text { "{address_text(range.first)}/{range.length}" }

// An address has just one spelling: its four bytes in decimal, with dots and no leading zeros.
pub spec fn address_in(text: [u8]) -> Address? {
  claim if result is some(address) { text == ip_dotted(address) }
  claim every address: Address {
    if text == ip_dotted(address) { result == address }
  } by {
    ip_reads4(address)
  }

  ip_spelled(text)
  Address(try parsed_ipv4(text))
}

// A range is FIRST/LENGTH, where no bit of FIRST is set after the prefix.
pub spec fn range_in(word: [u8]) -> Range? {
  (start, some(digits)) = word.cut('/') else return none
  first = try address_in(start)
  length = try digits.parse_digits(10)
  if not 0 <= length <= 32 or first % (1 << (32 - length)) != 0 { return none }
  Range { first, length: PrefixLength(length) }
}
