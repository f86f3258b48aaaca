#!/bin/sh
# Runs the built program, $PROGRAM, on the examples.
set -eu
here=$(dirname "$0")

for example in first morning call cutoff; do
  "$PROGRAM" "$here/../examples/$example.yard" > out
  diff "$here/$example.out" out
done

code=0
echo 'node' | "$PROGRAM" 2> err || code=$?
[ "$code" = 1 ]
grep -q 'line 1' err
