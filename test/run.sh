#!/bin/sh
# Checks the output and exit codes of the built program, $PROGRAM. It runs in an empty folder.
set -eu

cat > rps <<'END'
239.0.0.0/8  10.0.0.9
239.1.0.0/16 10.0.0.2
239.1.0.0/16 10.0.0.1
END

cat > expected <<'END'
239.1.2.3 10.0.0.1 239.1.0.0/16
239.2.0.0 10.0.0.9 239.0.0.0/8
225.0.0.1 none
END

"$PROGRAM" lookup rps 239.1.2.3 239.2.0.0 225.0.0.1 > out
diff expected out

cut -d ' ' -f 1 expected | "$PROGRAM" lookup rps > out
diff expected out

code=0
"$PROGRAM" lookup missing 239.1.2.3 2> err || code=$?
[ "$code" = 2 ]
grep -q 'no such file or folder' err

# Answers that couldn't be written are reported, even if a bad group comes after them.
code=0
printf '239.1.2.3\noops\n' | "$PROGRAM" lookup rps > /dev/full 2> err || code=$?
[ "$code" = 101 ]
grep -q 'standard output' err

code=0
"$PROGRAM" lookup rps 239.1.2.3 oops > /dev/full 2> err || code=$?
[ "$code" = 101 ]
grep -q 'standard output' err
