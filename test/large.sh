#!/bin/sh
# Runs the built program, $PROGRAM, on millions of groups and on a very large table.
set -eu

# Prints a table with this many ranges from /12 to /32, each of which has one to six RPs.
make_table() {
  awk -v count="$1" 'BEGIN {
    srand(1)
    for (i = 0; i < count; i++) {
      bits = 12 + int(rand() * 21)
      size = 2 ^ (32 - bits)
      n = int(rand() * 2 ^ 28 / size) * size
      for (rps = 1 + int(rand() * 6); rps > 0; rps--)
        printf "%d.%d.%d.%d/%d 10.0.%d.%d\n", 224 + n / 2 ^ 24, n / 65536 % 256, n / 256 % 256,
          n % 256, bits, rand() * 256, rand() * 256
    }
  }'
}

make_table 30 > small
"$PROGRAM" bench small > out
grep -q '^groups: *2,000,000$' out
grep -q 'agree on every group' out
grep -q '^trie .*x faster' out

make_table 100000 > large
"$PROGRAM" bench large --groups 500 > out
grep -q 'agree on every group' out

# Each range's first address has an RP, and the table's order doesn't change it.
cut -d / -f 1 large > groups
sort -r large > reordered
"$PROGRAM" lookup large < groups > answers
"$PROGRAM" lookup reordered < groups | cmp - answers
[ "$(grep -c / answers)" = "$(grep -c . groups)" ]

# Standard input goes through vector code that operands don't, and the scan through more of it.
head -n 3000 groups > some
head -n 3000 answers > expected
"$PROGRAM" lookup large $(cat some) | cmp - expected
"$PROGRAM" lookup large --scan < some | cmp - expected

# If every entry is marked, it makes no difference that each has a standby on the line before.
awk '{ print $1, "11.0.0.1"; print $0, "preferred" }' large > marked
"$PROGRAM" lookup marked < groups | cmp - answers
"$PROGRAM" lookup marked --scan < some | cmp - expected
[ "$("$PROGRAM" bench marked --groups 500 | head -n 4)" = "$(head -n 4 out)" ]
"$PROGRAM" diff large marked > out
grep -q '^moved 0 of 268435456, ' out

# The cores keep 20 million answers in order.
repeat() {
  for _ in $(seq $((20000000 / $(grep -c . groups) + 1))); do cat "$1"; done
}

[ "$(repeat groups | "$PROGRAM" lookup large | cksum)" = "$(repeat answers | cksum)" ]

# A bad line after many blocks has its own number, and is where the answers stop.
code=0
{ cat groups; echo oops; cat groups; } > spoiled
"$PROGRAM" lookup large < spoiled > out 2> err || code=$?
[ "$code" = 2 ]
cmp out answers
grep -q "line $(($(grep -c . groups) + 1)) of the input" err

# Runs diff on the large table and another, and checks that something moves.
run_diff() {
  code=0
  "$PROGRAM" diff large "$@" || code=$?
  [ "$code" = 1 ]
}

# The groups that diff lists are those whose RPs from lookup differ, here among three million lines.
awk 'NR % 5' large > thinned
sort -u -t . -k 1,1n -k 2,2n -k 3,3n -k 4,4n groups > distinct
"$PROGRAM" lookup large < distinct > old_answers
"$PROGRAM" lookup thinned < distinct | paste old_answers - | awk -F '\t' '{
  split($1, was, " ")
  split($2, now, " ")
  if (was[2] != now[2]) print $1 " ->" substr($2, length(now[1]) + 1)
}' > expected
for _ in $(seq 9); do cat groups; done > live
run_diff thinned --only live --list > out
sed '$d' out | cmp - expected
tail -n 1 out | grep -q "^moved $(grep -c . expected) of $(grep -c . distinct), "

# A new RP for each entry, and one for the groups that had none, moves every group.
{ sed 's/ 10\./ 11./' large; echo 224.0.0.0/4 12.0.0.1; } > renumbered
run_diff renumbered > out
tail -n 1 out | grep -q '^moved 268435456 of 268435456, lost 0, '
awk '$(NF - 3) == "groups" { sum += $(NF - 2) } END { exit sum != 268435456 }' out
