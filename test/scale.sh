#!/bin/sh
# A message or a timer should cost the same however large the run is. This run takes a second or
# two if that's so, and about a minute if it isn't.
set -eu
failed=0

# Takes a name, the number of requests that have to end and the options. Reads the scenario.
check() {
  name=$1 requests=$2
  shift 2
  ended=$( (ulimit -t 15; exec "$PROGRAM" "$@") | awk '/^Requests:/ { print $2 + $4 }')
  [ "$ended" = "$requests" ] || { echo "$name: didn't end within 15 s of CPU time"; return 1; }
}

# Random moves on half-full stacks. Takes the numbers of nodes, stacks and requests, and the time
# between requests.
yard() {
  awk -v nodes="$1" -v stacks="$2" -v requests="$3" -v gap="$4" 'BEGIN {
    srand(1)
    for (s = 0; s < stacks; s++) {
      if (s % (stacks / nodes) == 0) print "node n" s
      print "stack s" s " max 4 holds c" 2 * s " c" 2 * s + 1
    }
    for (m = 0; m < requests; m++)
      print "at " m * gap " move c" int(rand() * 2 * stacks) " to s" int(rand() * stacks)
  }'
}

yard 2 200000 80000 1000 | check "many stacks" 80000 || failed=1

exit $failed
