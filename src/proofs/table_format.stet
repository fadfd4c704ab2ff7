// Why an entry that's written down is read back as itself.
part of table_format

// Every allowed entry can be written, with the mark or without, and is read back as it was. Any
// other makes a bad line.
pub proof fn entry_reads_back(candidate: Candidate, digits: [u8], is_preferred: Bool) {
  require digits.parse_digits(10) == Int(candidate.range.length)

  spec (first, rp) = (ip_dotted(candidate.range.first), ip_dotted(candidate.rp))
  spec rest = if is_preferred { rp + " preferred" } else { rp }
  spec line = first + "/" + digits + " " + rest
  claim is_good_line(line) == is_allowed(candidate) and not line.has('\n')
  claim if is_allowed(candidate) {
    entries_on(line) == [candidate]
      and preferred_on(line) == if is_preferred { [candidate] } else { [] }
  }

  ip_reads4(candidate.range.first)
  ip_reads4(candidate.rp)
  range = first + "/" + digits
  prove every c in range { '.' <= c <= '9' }
  prove every c in rp { '.' <= c <= '9' }
  prove uncommented(line) == line
  space_ends_word(range, rest)
  space_ends_word(rp, "preferred")
  prove not first.has('/')
}

proof fn space_ends_word(word: [u8], rest: [u8]) {
  require word.size > 0, every c in word { c > ' ' }
  claim (word + " " + rest).word_list() == [word] + rest.word_list()
}
