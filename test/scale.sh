#!/bin/sh
# A message or a timer should cost the same however large the run is. Each of these runs is large in
# one way. It takes a second or two if that's so, and over ten times as long if it isn't.
set -eu
failed=0

# Takes a name, the number of requests that have to end and the options. Reads the scenario.
check() {
  name=$1 requests=$2
  shift 2
  ended=$( (ulimit -t 15; exec "$PROGRAM" "$@") | awk '/^Requests:/ { print $2 + $4 }')
  [ "$ended" = "$requests" ] || { echo "$name: didn't end within 15 s of CPU time"; return 1; }
}

# Random moves on half-full stacks. Takes the numbers of nodes, stacks and requests, and the time
# between requests.
yard() {
  awk -v nodes="$1" -v stacks="$2" -v requests="$3" -v gap="$4" 'BEGIN {
    srand(1)
    for (s = 0; s < stacks; s++) {
      if (s % (stacks / nodes) == 0) print "node n" s
      print "stack s" s " max 4 holds c" 2 * s " c" 2 * s + 1
    }
    for (m = 0; m < requests; m++)
      print "at " m * gap " move c" int(rand() * 2 * stacks) " to s" int(rand() * stacks)
  }'
}

# One container goes back and forth this many times, and then one of its nodes crashes.
shuttle() {
  awk -v requests="$1" 'BEGIN {
    print "node a\nstack A max 1 holds X\nnode b\nstack B max 1"
    for (m = 0; m < requests; m++) print "at " m "000000 move X to " (m % 2 ? "A" : "B")
    print "at " requests "000000 crash b for 5"
  }'
}

yard 2 200000 80000 1000 | check "many stacks" 80000 || failed=1
yard 8 100000 60000 0 | check "large batches" 60000 --loss 20 || failed=1
shuttle 200000 | check "a long replay" 200000 --loss 40 || failed=1

exit $failed
