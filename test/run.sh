#!/bin/sh
# Runs the built program, $PROGRAM, on the example.
set -eu

examples=$(dirname "$0")/../examples

"$PROGRAM" "$examples/island.json" > out
diff "$examples/island.txt" out

code=0
"$PROGRAM" "$examples/island.json" --undo nothing > out 2> err || code=$?
test "$code" = 1
test ! -s out
grep -qF "there's no amendment" err
