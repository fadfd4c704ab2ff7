# Notes

## Open questions
- **Is IPv4 enough?** SPEC.md names no address family. Groups and rendezvous points are IPv4 here,
  and an IPv6 address is refused with a message.
- **Should addresses outside 224.0.0.0/4 be refused?** SPEC.md gives no such limit, so any address
  may be a group, a range or a rendezvous point. A range of 0.0.0.0/0 serves every group.

## Rules that must always hold
1. The trie and the scan always pick the same rendezvous point.
2. The chosen range contains the group, and no range that contains it is more specific.
3. Among equally specific candidates, the highest hash wins, and then the highest address.
4. A group gets no answer exactly when no range contains it. There's never a default.
5. Reordering the table's entries never changes an answer.
6. A trie lookup never touches the heap.

## Other rules
- The hash is the same on every machine and in every release, since routers that ran different
  hashes would split traffic.
- One bad line refuses the whole table, and the message gives the line's number.
- A range has to have a prefix length, and no bits set after the prefix. 239.1.0.0/8 is refused,
  since it's probably a slip. So is an address with a leading zero, which some tools read as octal.
- An empty table is valid, and an entry that's repeated counts once.
- `lookup` stops at the first bad group, after it has printed the answers before it.
- `lookup` answers each line of standard input as it arrives, without waiting for more.
- `bench` uses its groups again if there are too few for 16 rounds of timing, but counts each once.
