#!/bin/sh
# Runs the built program, $PROGRAM, on millions of groups and on a very large table.
set -eu

# Prints a table with this many ranges from /12 to /32, each of which has one to six RPs.
make_table() {
  awk -v count="$1" 'BEGIN {
    srand(1)
    for (i = 0; i < count; i++) {
      bits = 12 + int(rand() * 21)
      size = 2 ^ (32 - bits)
      n = int(rand() * 2 ^ 28 / size) * size
      for (rps = 1 + int(rand() * 6); rps > 0; rps--)
        printf "%d.%d.%d.%d/%d 10.0.%d.%d\n", 224 + n / 2 ^ 24, n / 65536 % 256, n / 256 % 256,
          n % 256, bits, rand() * 256, rand() * 256
    }
  }'
}

make_table 30 > small
"$PROGRAM" bench small > out
grep -q '^groups: *2,000,000$' out
grep -q 'agree on every group' out
grep -q '^trie .*x faster' out

make_table 100000 > large
"$PROGRAM" bench large --groups 500 > out
grep -q 'agree on every group' out

# Each range's first address has an RP, and the table's order doesn't change it.
cut -d / -f 1 large > groups
sort -r large > reordered
"$PROGRAM" lookup large < groups > answers
"$PROGRAM" lookup reordered < groups | cmp - answers
[ "$(grep -c / answers)" = "$(grep -c . groups)" ]

# Standard input goes through vector code that operands don't, and the scan through more of it.
head -n 3000 groups > some
head -n 3000 answers > expected
"$PROGRAM" lookup large $(cat some) | cmp - expected
"$PROGRAM" lookup large --scan < some | cmp - expected

# The cores keep 20 million answers in order.
repeat() {
  for _ in $(seq $((20000000 / $(grep -c . groups) + 1))); do cat "$1"; done
}

[ "$(repeat groups | "$PROGRAM" lookup large | cksum)" = "$(repeat answers | cksum)" ]

# A bad line after many blocks has its own number, and is where the answers stop.
code=0
{ cat groups; echo oops; cat groups; } > spoiled
"$PROGRAM" lookup large < spoiled > out 2> err || code=$?
[ "$code" = 2 ]
cmp out answers
grep -q "line $(($(grep -c . groups) + 1)) of the input" err
