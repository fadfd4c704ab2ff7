import ./batch { Batch, no_range }
import ./election { Candidate }
import ./ranges { Address, PrefixLength, Range }
import ./table_model

pub const sample_group: Address = 0xef01_0203  // 239.1.2.3

// Returns a candidate whose range contains the sample group.
pub fn offer(length: PrefixLength, rp: Address) -> Candidate {
  Candidate { range: Range.around(sample_group, length), rp }
}

// Returns two candidates whose hashes tie for the sample group, with the lower address first.
pub fn tied_offers() -> (Candidate, Candidate) { (offer(16, 0x0a00_8720), offer(16, 0x0a00_97ac)) }

// Returns `base` and each address that's one bit away from it, so ranges around them nest and tie.
pub fn nearby(base: Address) -> List<Address> {
  List.filled_by(33, bit => base ^ Address.wrap(1 << bit))
}

pub fn range_nearby(base: Address, pick: u8, length: PrefixLength) -> Range {
  addresses = nearby(base)
  Range.around(addresses[pick % addresses.size], length)
}

pub fn candidates_nearby(base: Address, drawn: [(u8, PrefixLength, Address)]) -> List<Candidate> {
  drawn.map(((pick, length, rp)) => Candidate { range: range_nearby(base, pick, length), rp })
}

pub fn set_answer(edit batch: Batch, at: Size, answer: Candidate?) {
  batch.lengths[at] = answer?.range.length else no_range
  batch.rps[at] = answer?.rp else 0
}

pub fn candidates_in(text: Str) -> List<Candidate> {
  table_model.parse_slowly(text).into_candidates()
}

// Changes only what a table mayn't have, so every allowed entry can come out.
pub fn made_allowed(entry: Candidate) -> Candidate {
  first: Address = 0xe000_0000 | (entry.range.first & 0x0fff_ffff)
  rp: Address = match entry.rp >> 24 {
    0 | 127 => entry.rp + (1 << 24)
    224..=255 => entry.rp - (32 << 24)
    else => entry.rp
  }

  Candidate { range: Range.around(first, max(entry.range.length, 4)), rp }
}
