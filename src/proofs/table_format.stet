// Why an entry that's written down is read back as itself.
part of table_format

// Every allowed entry can be written, and is read back as itself. Any other makes a bad line.
pub proof fn entry_reads_back(candidate: Candidate, digits: [u8]) {
  require digits.parse_digits(10) == Int(candidate.range.length)

  spec (first, rp) = (ip_dotted(candidate.range.first), ip_dotted(candidate.rp))
  spec line = first + "/" + digits + " " + rp
  claim if is_allowed(candidate) { is_entry(line, candidate) } else { not is_good_line(line) }
  claim not line.has('\n')

  ip_reads4(candidate.range.first)
  ip_reads4(candidate.rp)
  range = first + "/" + digits
  prove every c in range { '.' <= c <= '9' }
  prove every c in rp { '.' <= c <= '9' }
  prove uncommented(line) == line
  two_words(range, rp)
  prove not first.has('/')
}

// The same goes for an entry that's written with the mark, and it's read back as marked.
pub proof fn marked_entry_reads_back(candidate: Candidate, digits: [u8]) {
  require digits.parse_digits(10) == Int(candidate.range.length)

  spec (first, rp) = (ip_dotted(candidate.range.first), ip_dotted(candidate.rp))
  spec line = first + "/" + digits + " " + rp + " preferred"
  claim is_good_line(line) == is_allowed(candidate)
  claim if is_allowed(candidate) {
    entries_on(line) == [candidate] and preferred_on(line) == [candidate]
  }

  ip_reads4(candidate.range.first)
  ip_reads4(candidate.rp)
  range = first + "/" + digits
  prove every c in range { '.' <= c <= '9' }
  prove every c in rp { '.' <= c <= '9' }
  prove uncommented(line) == line
  three_words(range, rp, "preferred")
  prove not first.has('/')
}

proof fn three_words(a: [u8], b: [u8], c: [u8]) {
  require a.size > 0, b.size > 0, c.size > 0
  require every x in a { x > ' ' }, every x in b { x > ' ' }, every x in c { x > ' ' }
  claim (a + " " + b + " " + c).word_list() == [a, b, c]
}

proof fn two_words(a: [u8], b: [u8]) {
  require a.size > 0, b.size > 0, every c in a { c > ' ' }, every c in b { c > ' ' }
  claim (a + " " + b).word_list() == [a, b]
}
