#!/bin/sh
# Runs the built program, $PROGRAM, on the example, and checks its exit codes.
set -eu

examples=$(dirname "$0")/../examples

"$PROGRAM" "$examples/island.json" > out
diff "$examples/island.txt" out

code=0
"$PROGRAM" "$examples/island.json" --undo nothing > out 2> err || code=$?
test "$code" = 1
test ! -s out
grep -qF "there's no amendment" err

# A report that couldn't be written mustn't pass for a complete one.
expect_lost_output() {
  code=0
  "$PROGRAM" "$examples/island.json" "$@" 2> err || code=$?
  test "$code" = 3
  grep -q "^reserves: output was lost: " err
}

expect_lost_output >&-
expect_lost_output --json >&-

# Not every system has this stand-in for a full disk.
if [ -c /dev/full ]; then expect_lost_output > /dev/full; fi
