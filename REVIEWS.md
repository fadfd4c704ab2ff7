# Reviews

## 2027-01-07, at 2bf2d70

**No bug found.**

### What was tried
- 7,460 random rounds of `lookup`, `--scan`, `bench` and `diff --only` against a new model. The
  tables had marks, ties and repeats, and many files had bytes changed or were cut short. Every
  answer, count, bad line's number and exit code matched.
- Odd text: NULs, UTF-16, stray CRs, huge prefix lengths, misspelled marks and a line of 1 GB.
- Links, folders, slow pipes, a terminal, input a byte at a time, a table replaced while in use, and
  the program piped into itself. Full and closed outputs, signals, and 1 to 16 cores.
- Large input: three million marked and unmarked lines, five million groups in `--only`, a `--list`
  of every group (10 s, 33 MB), and `bench --groups 4294967295` (43 s).

### For the owner to decide
README.md or NOTES.md allows each of these, but each could hurt. The worst is first. `new` is
examples/campus.txt without its line for 239.255.0.9, which is emergency paging.

1. **A second `--only` drops the first, with no warning.** If `a` has 239.255.0.9 and `b` has
   239.1.2.3, `diff examples/campus.txt new --only a --only b` prints `moved 0 of 1, lost 0,
   gained 0` and exits with 0. So a script would roll out a change that moves paging. `a` needn't
   even exist. Only NOTES.md says so. Should it compare both files, or refuse?
2. **`diff` exits with 0 when it has compared nothing.** With those tables, it prints `moved 0 of 0,
   lost 0, gained 0` if the file of groups is empty, as after a failed export, or has only the slip
   139.255.0.9. So does `cat new | rp-lookup diff examples/campus.txt /dev/stdin --only /dev/stdin`.
   The ticket for `diff` asked that an empty file compare nothing. Should that pass a rollout?
3. **A damaged table can lose its mark, and a standby then serves.** This table gives 239.1.2.0 to
   10.0.2.1:

       239.1.0.0/16 10.0.2.2
       239.1.0.0/16 10.0.2.3
       239.1.0.0/16 10.0.2.1 preferred

   Cut just before `preferred`, it gives 10.0.2.3, with exit code 0. So it does if `cat` adds the
   last line to a file that ends in a comment with no LF. And while a table was being rewritten in
   place over and over, 115 of 300 runs answered `none` for a group that it served. Accepting a cut
   table was the owner's choice, made before there were marks. Does it still stand?
4. **A mark doesn't beat a narrower range.** With `239.1.0.0/16 10.0.2.1 preferred` and
   `239.1.8.0/24 10.0.2.9`, 239.1.8.1 goes to 10.0.2.9. That's what SPEC.md asks, but the ticket says
   that a marked entry "serves every group in its range". It's the open question in NOTES.md.
5. **`diff` is slow if hundreds of RPs share a wide range.** Removing one RP of 224.0.0.0/4 takes
   5.5 s if it has 32, 42 s if it has 256, and was stopped at 150 s with 1,000. That's far beyond
   the ticket's "about four RPs a range".

## 2027-01-07, at 228a3d1

**One small bug, in `bench`'s times.** No wrong RP, count or exit code was found.

### Bug: `bench` misreports its times for just over 4,096 groups
**Input:** `rp-lookup bench examples/campus.txt --groups 4097`

**The right answer** is about what `--groups 4096` gives, since only one group has been added.
README.md says that a figure is one group's share of the time, and warns of higher figures only
below 128 groups.

           a call     best  spread  rounds  against scan
    scan  7.66 ns  7.41 ns    7.9%      16
    trie  2.76 ns  2.65 ns   27.9%      16  2.80x faster

**What it did:** it gave the trie over 20 times its real cost, and more than the scan's, while the
last column of the same line called it faster.

           a call     best  spread  rounds  against scan
    scan  68.9 ns  7.53 ns  230.2%      16
    trie  81.7 ns  2.66 ns  338.1%      16  not clear (1.46x faster)

It isn't noise. These are from 40 runs each, and the figures are as high with `STET_CORES=1`:

| `--groups` | The trie's "a call" | Runs that said "not clear" |
|-|-|-|
| 4096 | 2.7 to 3.8 ns | 0 |
| 4097 | 48 to 78 ns | 40 |
| 4100 | 15 to 28 ns | 37 |
| 4200 | 3.4 to 8.0 ns | 0 |

The large spread is the only hint. 8,193 groups gave about the right time, but a spread of over
2,000%. 5,000, 10,000 and the default were fine.

### What else was tried
This review looked where the one above didn't.
- About 60 odd command lines: empty and misplaced options, `-`, `--`, names that aren't UTF-8, the
  limits of `--groups` and `--seed`, and 50,000 operands. One message is off: `--groups -1` says
  "from 0 to 4294967295", though 0 is refused.
- Sockets, non-blocking pipes, a connection reset in mid-line, FIFOs whose writer comes late, stalls
  of two minutes, 30,000 questions asked one at a time, stop and continue, and limits on file size
  and open files.
- 656 inputs with a long first line that ends near a block's edge, and a bad line after 4.4 billion
  others. It got the right number.
- The code for processors without AVX-512: test/model.py passes under valgrind, which hides it.
- Patterned input that could slow a sort or a map: tables of 100,000 entries that are consecutive,
  evenly spaced or all for one range, and four million groups that rise, fall or repeat. The slowest
  `diff` of these took 4 s.
- The hash, in a copy in C, on 14,400 sets of two to four RPs with similar addresses. No RP's share
  of 65,536 groups was off by more than 3%.

### For the owner to decide
The five above still stand. The spec, the tickets or NOTES.md allow these too.

1. **A file of groups that's cut short can pass a rollout.** With `new` as above, `--only` a file of
   `239.255.0.0/16` exits with 1. Cut just before the `/`, the line is one group, so `diff` prints
   `moved 0 of 1, lost 0, gained 0` and exits with 0. README.md warns only of cut tables. Should it
   warn of this file too?
2. **`diff` passes a change that deletes every standby.** From README.md's three lines for
   239.1.0.0/16 to just the marked one, it prints `moved 0 of 268435456` and exits with 0. That's
   right, as no group moves, but the loss shows only when the marked line is taken out. Should
   README.md advise comparing the tables without their marked lines as well?
3. **A comment can hide an entry behind an unusual line break.** Add `# new`, U+2028 and
   `239.9.0.0/16 10.0.5.1` to examples/campus.txt, and 239.9.0.1 still goes to 10.0.1.1, with no
   warning. U+0085, a form feed and a vertical tab hide an entry too. A lone CR is refused there
   because an editor may show two lines. Should these be?
