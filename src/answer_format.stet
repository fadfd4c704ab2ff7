// How an answer is printed.
must not panic

import ./election { Candidate }
import ./notation
import ./ranges { Address }

// Returns the RP and the range that it was chosen for, or "none".
pub fn answer_text(answer: Candidate?) -> Text {
  claim result == spelled(answer)

  winner = answer else return "none"
  "{notation.address_text(winner.rp)} {notation.range_text(winner.range)}"
}

pub spec fn spelled(answer: Candidate?) -> [u8] {
  Candidate { range, rp } = answer else return "none"
  ip_dotted(rp) + " " + ip_dotted(range.first) + "/" + signed_decimal(range.length)
}

// Returns what `lookup` prints for a group, without the LF.
pub fn answer_line(group: Address, answer: Candidate?) -> Text {
  claim result == line_for(group, answer)

  "{notation.address_text(group)} {answer_text(answer)}"
}

pub spec fn line_for(group: Address, answer: Candidate?) -> [u8] {
  Candidate { range, rp } = answer else return ip_dotted(group) + " none"
  ip_dotted(group)
    + " "
    + ip_dotted(rp)
    + " "
    + ip_dotted(range.first)
    + "/"
    + signed_decimal(range.length)
}
