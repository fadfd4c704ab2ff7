# Reviews

## 2027-01-07, at 2bf2d70

**No bug found.**

### What was tried
- 7,460 random rounds of `lookup`, `--scan`, `bench` and `diff --only` against a new model. The
  tables had marks, ties and repeats, and many files had bytes changed or were cut short. Every
  answer, count, bad line's number and exit code matched.
- Odd text: NULs, UTF-16, stray CRs, huge prefix lengths, misspelled marks and a line of 1 GB.
- Links, folders, slow pipes, a terminal, input a byte at a time, a table replaced while in use, and
  the program piped into itself. Full and closed outputs, signals, and 1 to 16 cores.
- Large input: three million marked and unmarked lines, five million groups in `--only`, a `--list`
  of every group (10 s, 33 MB), and `bench --groups 4294967295` (43 s).

### For the owner to decide
README.md or NOTES.md allows each of these, but each could hurt. The worst is first. `new` is
examples/campus.txt without its line for 239.255.0.9, which is emergency paging.

1. **A second `--only` drops the first, with no warning.** If `a` has 239.255.0.9 and `b` has
   239.1.2.3, `diff examples/campus.txt new --only a --only b` prints `moved 0 of 1, lost 0,
   gained 0` and exits with 0. So a script would roll out a change that moves paging. `a` needn't
   even exist. Only NOTES.md says so. Should it compare both files, or refuse?
2. **`diff` exits with 0 when it has compared nothing.** With those tables, it prints `moved 0 of 0,
   lost 0, gained 0` if the file of groups is empty, as after a failed export, or has only the slip
   139.255.0.9. So does `cat new | rp-lookup diff examples/campus.txt /dev/stdin --only /dev/stdin`.
   The ticket for `diff` asked that an empty file compare nothing. Should that pass a rollout?
3. **A damaged table can lose its mark, and a standby then serves.** This table gives 239.1.2.0 to
   10.0.2.1:

       239.1.0.0/16 10.0.2.2
       239.1.0.0/16 10.0.2.3
       239.1.0.0/16 10.0.2.1 preferred

   Cut just before `preferred`, it gives 10.0.2.3, with exit code 0. So it does if `cat` adds the
   last line to a file that ends in a comment with no LF. And while a table was being rewritten in
   place over and over, 115 of 300 runs answered `none` for a group that it served. Accepting a cut
   table was the owner's choice, made before there were marks. Does it still stand?
4. **A mark doesn't beat a narrower range.** With `239.1.0.0/16 10.0.2.1 preferred` and
   `239.1.8.0/24 10.0.2.9`, 239.1.8.1 goes to 10.0.2.9. That's what SPEC.md asks, but the ticket says
   that a marked entry "serves every group in its range". It's the open question in NOTES.md.
5. **`diff` is slow if hundreds of RPs share a wide range.** Removing one RP of 224.0.0.0/4 takes
   5.5 s if it has 32, 42 s if it has 256, and was stopped at 150 s with 1,000. That's far beyond
   the ticket's "about four RPs a range".
