#!/bin/sh
# Runs the built program, $PROGRAM, on the example.
set -eu
here=$(dirname "$0")

"$PROGRAM" "$here/../examples/morning.yard" > out
diff "$here/morning.out" out

code=0
echo 'node' | "$PROGRAM" 2> err || code=$?
[ "$code" = 1 ]
grep -q 'line 1' err
