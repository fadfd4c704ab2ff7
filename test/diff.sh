#!/bin/sh
# Runs `diff` in the built program, $PROGRAM, where a test can't: on every group, and on real pipes.
set -eu

# Runs diff with the other arguments, and checks that its exit code is the first.
run_diff() {
  wanted=$1
  shift
  code=0
  "$PROGRAM" diff "$@" 2> err || code=$?
  [ "$code" = "$wanted" ] && { [ "$code" -gt 1 ] || [ ! -s err ]; }
}

cat > old <<'END'
232.0.0.0/5 10.0.0.1
232.0.0.0/32 10.0.0.7
235.0.0.0/8 10.0.0.2
239.255.255.255/32 10.0.0.3
END

cat > new <<'END'
224.0.0.0/5 10.0.0.1
232.0.0.0/32 10.0.0.7
235.0.0.0/9 10.0.0.2
239.255.255.254/31 10.0.0.4
END

cat > expected <<'END'
none -> 10.0.0.1 224.0.0.0/5 groups 134217728 first 224.0.0.0
10.0.0.1 232.0.0.0/5 -> none groups 117440509 first 232.0.0.1
10.0.0.2 235.0.0.0/8 -> none groups 8388608 first 235.128.0.0
10.0.0.1 232.0.0.0/5 -> 10.0.0.4 239.255.255.254/31 groups 1 first 239.255.255.254
10.0.0.3 239.255.255.255/32 -> 10.0.0.4 239.255.255.254/31 groups 1 first 239.255.255.255
moved 260046847 of 268435456, lost 125829117, gained 134217728
END

run_diff 1 old new > out
diff expected out

# A script mustn't take a report that was lost for a verdict, whether or not anything moves.
{ cat old; echo 239.1.0.0/16 10.0.0.5; } > edited
for other in old edited; do
  for option in "" --list; do
    run_diff 101 old "$other" $option > /dev/full
    grep -q 'output was lost' err
  done
done

# A reader that has had enough ends a long list quietly.
{ run_diff 141 old new --list && touch ended; } | head -n 1 > out
[ -e ended ]
[ ! -s err ]
echo '224.0.0.0 none -> 10.0.0.1 224.0.0.0/5' | diff - out
