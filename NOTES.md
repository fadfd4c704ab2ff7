# Notes

## Rules that must always hold
1. The trie and the scan always pick the same rendezvous point.
2. The chosen range contains the group, and no range that contains it is more specific,
   marked or not.
3. Among equally specific entries, one that's marked `preferred` wins, then the highest hash, and
   then the highest address. So a standby, which is an unmarked entry with the same range as a
   marked one, is never chosen.
4. A group gets no answer exactly when no range contains it. There's never a default.
5. Reordering or repeating the lines of a table, or of the file of groups, never changes an answer
   or what `diff` prints.
6. A trie lookup never touches the heap.
7. A table or a group is read as it's written or is refused, and an answer is printed as it was
   chosen.
8. No table or group makes `lookup` panic.
9. Output is never lost in silence, unless its reader has closed the pipe, and then the exit code
   is 141. A command stops as soon as it can't write. `lookup` reports that ahead of a later bad
   group, and `diff` reports it even if nothing moves.
10. No answer names a range outside 224.0.0.0/4, or an RP that isn't unicast. An entry with either
    refuses its table, even if it could never win or `--only` leaves its range out.
11. `diff` counts or lists a compared group exactly when `lookup` gives it different RPs in the two
    tables, or an RP in only one. It does so once, and under the very answers that `lookup` gives.
    None is missed or estimated.
12. `diff` gives its verdict, 0 or 1, only if it has compared at least one group, and left out no
    file of groups that it was given. One multicast group is enough, even if neither table serves
    it. A second `--only` is refused before any file is read, even if it names the same file.
13. `bench` compares the trie with the scan on every one of its groups.
14. A comment never hides a line. So a line is bad if it has a CR inside it, or if its comment has a
    vertical tab, a form feed, or U+0085, U+2028 or U+2029 in UTF-8, even at its end. Any other
    bytes may be in a comment.

## Other rules
- The hash is the same on every machine and in every release, since routers that ran different
  hashes would split traffic.
- Any option but `--only` may be repeated, and its last value counts.

### Reading
- A range has to have a prefix length, and no bits set after the prefix. 239.1.0.0/8 is refused,
  since it's probably a slip.
- A prefix length may have leading zeros, so /08 is /8.
- Outside a comment, a form feed is space.
- Blank lines, comments and a leading byte-order mark are skipped, in a file or on standard input.
- In the file of groups, a line with a prefix length is a range, even a /32. So 10.0.0.1 is skipped,
  but 10.0.0.1/32 is refused.
- `preferred` belongs only in tables. A line of groups that has it is refused, and no answer or
  report shows it.

### Which fault is reported
- A line's number is counted by LFs.
- If a line has several faults, the message is about the first of these: a lone CR, another line
  break in its comment, anything but one `preferred` after the RP, a malformed range or RP, a range
  that isn't multicast, and an RP that isn't unicast.
- `diff` reads all its files before it prints anything, and reports the first fault of OLD, NEW and
  FILE, in that order. That FILE has no multicast group comes last.

### `lookup` and `bench`
- `lookup` stops at the first bad group, after it has printed the answers before it.
- `lookup` answers each line of standard input as it arrives, without waiting for more.
- `bench` counts a repeated entry once. Its candidates keep the order of their first lines, marked
  or not.
- `bench` times at least 16 rounds, and each has 4,096 groups, or all of them if there are fewer. It
  uses its groups again to fill them, but counts each once. From 128 groups up, adding a few leaves
  the times, the spread and the verdict about the same.
