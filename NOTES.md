# Notes

## Rules that must always hold
1. The trie and the scan always pick the same rendezvous point.
2. The chosen range contains the group, and no range that contains it is more specific,
   marked or not.
3. Among equally specific candidates, one that's marked `preferred` wins, then the highest hash, and
   then the highest address. So a standby, which is an unmarked entry with the same range as a
   marked one, is never chosen.
4. A group gets no answer exactly when no range contains it. There's never a default.
5. Reordering the table's entries never changes an answer.
6. A trie lookup never touches the heap.
7. A table or a group is read as it's written or is refused, and an answer is printed as it was chosen.
8. No table or group makes `lookup` panic.
9. Output is never lost in silence, unless its reader has closed the pipe.
10. No answer names a range outside 224.0.0.0/4, or an RP that isn't unicast. A unicast address is
    from 1.0.0.0 to 126.255.255.255, or from 128.0.0.0 to 223.255.255.255.
11. `diff` counts or lists a compared group exactly when `lookup` gives it different RPs in the two
    tables, or an RP in only one. It does so once, and under the very answers that `lookup` gives.
    None is missed or estimated.
12. Reordering or repeating the lines of either table, or of the file of groups, never changes what
    `diff` prints.
13. A table with no marks gives the same answers as it did before there were marks, as fast.
14. `diff` gives its verdict, 0 or 1, only if it has compared at least one group, and left out no
    file of groups that it was given.
15. `bench` compares the trie with the scan on every one of its groups.
16. A comment never hides a line behind a CR, a vertical tab, a form feed, U+0085, U+2028 or U+2029.

## Other rules
- The hash is the same on every machine and in every release, since routers that ran different
  hashes would split traffic.
- Groups, ranges and RPs are IPv4. An IPv6 address is refused.
- One bad line refuses the whole table, and the message gives the number of the first, of any kind.
- A line is bad if its range isn't wholly inside 224.0.0.0/4 or its RP isn't unicast, even if the
  entry could never win. If both are so, the message is about the range. If the line is also
  malformed, the message is about that.
- A group outside 224.0.0.0/4 is no error, and gets `none`.
- A range has to have a prefix length, and no bits set after the prefix. 239.1.0.0/8 is refused,
  since it's probably a slip. So is an address with a leading zero, which some tools read as octal.
- A line ends with LF or CR LF. One that has a CR inside it is refused, even in a comment, since an
  editor may show the rest as another line.
- A line is also bad if its comment has one of rule 16's other line breaks, in UTF-8, even at its
  end. That's reported ahead of its other faults, except a lone CR, and lines are counted by LFs.
  Any other bytes may be in a comment. Outside one, a form feed is space.
- A prefix length may have leading zeros, so /08 is /8.
- A table that may have been cut short is accepted: its last line needs no LF, and it may be empty.
- An entry that's repeated counts once. It's marked if any of its lines is.
- A line with a third word other than `preferred`, or with a fourth, is malformed. The message says
  that only `preferred` may follow the RP, and comes ahead of any fault in its range or its RP.
- `preferred` belongs only in tables. A line of groups that has it is refused, and no answer or
  report shows it.
- `lookup` skips blank lines, comments and a leading byte-order mark on standard input, as in a table.
- `lookup` stops at the first bad group, after it has printed the answers before it.
- `lookup` stops as soon as an answer can't be written, and reports that ahead of a later bad group.
  If its reader has closed the pipe, it exits with 141.
- `lookup` answers each line of standard input as it arrives, without waiting for more.
- `bench` leaves standbys and repeats out of its candidates. The rest keep the order of their first
  lines, marked or not.
- `bench` times at least 16 rounds, and each has 4,096 groups, or all of them if there are fewer. It
  uses its groups again to fill them, but counts each once. From 128 groups up, adding a few leaves
  the times, the spread and the verdict about the same.
- `diff` reads all its files before it prints anything, and reports the first fault of OLD, NEW and
  FILE, in that order. A bad line in a table refuses it even if `--only` leaves that range out.
- In the file of groups, a line with a prefix length is a range, even a /32. So 10.0.0.1 is skipped,
  but 10.0.0.1/32 is refused. So is a line with two words, such as a table's.
- A file of groups with no multicast group is refused, but a fault in either table or a bad line in
  the file is reported first. One multicast group is enough, even if neither table serves it.
- A second `--only` is a bad command line, even if it names the same file, and no file is read. Any
  other option may be repeated, and its last value counts.
- `diff` stops as soon as its output can't be written, and exits with 101, or with 141 if its reader
  has closed the pipe. That holds even if nothing moves.
