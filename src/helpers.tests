import ./batch { Batch, no_range }
import ./election { Candidate }

pub fn set_answer(edit batch: Batch, at: Size, answer: Candidate?) {
  batch.lengths[at] = answer?.range.length else no_range
  batch.rps[at] = answer?.rp else 0
}
