import ./batch { Batch, no_range }
import ./election { Candidate }
import ./ranges { Address, Range }
import ./table_model

pub fn set_answer(edit batch: Batch, at: Size, answer: Candidate?) {
  batch.lengths[at] = answer?.range.length else no_range
  batch.rps[at] = answer?.rp else 0
}

pub fn candidates_in(text: Str) -> List<Candidate> {
  table_model.parse_slowly(text).into_candidates()
}

// Changes only what a table mayn't have, so every allowed entry can come out.
pub fn made_allowed(entry: Candidate) -> Candidate {
  first: Address = 0xe000_0000 | (entry.range.first & 0x0fff_ffff)
  rp: Address = match entry.rp >> 24 {
    0 | 127 => entry.rp + (1 << 24)
    224..=255 => entry.rp - (32 << 24)
    else => entry.rp
  }

  Candidate { range: Range.around(first, max(entry.range.length, 4)), rp }
}
