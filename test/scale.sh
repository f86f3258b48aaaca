#!/bin/sh
# A message or a timer should cost the same however large the run is. Each of these runs is large in
# one way. It takes a second or two if that's so, and over ten times as long if it isn't.
set -eu
failed=0

# Takes a name, the number of requests that have to end and the options. Reads the scenario.
check() {
  name=$1 requests=$2
  shift 2
  ended=$( (ulimit -t 15; exec "$PROGRAM" "$@") | awk '/^Requests:/ { print $2 + $4 }')
  [ "$ended" = "$requests" ] || { echo "$name: didn't end within 15 s of CPU time"; return 1; }
}

# Random moves on half-full stacks. Takes the numbers of nodes, stacks and requests, and the time
# between requests.
yard() {
  awk -v nodes="$1" -v stacks="$2" -v requests="$3" -v gap="$4" 'BEGIN {
    srand(1)
    for (s = 0; s < stacks; s++) {
      if (s % (stacks / nodes) == 0) print "node n" s
      print "stack s" s " max 4 holds c" 2 * s " c" 2 * s + 1
    }
    for (m = 0; m < requests; m++)
      print "at " m * gap " move c" int(rand() * 2 * stacks) " to s" int(rand() * stacks)
  }'
}

# One container goes back and forth this many times, and then one of its nodes crashes.
shuttle() {
  awk -v requests="$1" 'BEGIN {
    print "node a\nstack A max 1 holds X\nnode b\nstack B max 1"
    for (m = 0; m < requests; m++) print "at " m "000000 move X to " (m % 2 ? "A" : "B")
    print "at " requests "000000 crash b for 5"
  }'
}

# Makes each of the shuttle's moves due just before the next.
with_deadlines() { awk '$3 == "move" { $0 = $0 " by " substr($2, 1, length($2) - 6) "999999" } 1'; }

# 20,000 steps take one container round four nodes, as one job or as a chain of jobs. One node
# crashes along the way.
tour() {
  awk -v shape="$1" 'BEGIN {
    for (n = 0; n < 4; n++) print "node n" n "\nstack s" n " max 1" (n ? "" : " holds X")
    print "at 0 job j1"
    for (m = 1; m <= 20000; m++) {
      if (m > 1 && shape == "chain") print "at 0 job j" m " after j" m - 1
      print "move X to s" m % 4
    }
    print "at 500000 crash n1 for 1000"
  }'
}

# 20,000 jobs wait as long as a scenario allows for the first, and the last waits for them all.
fan() {
  awk 'BEGIN {
    for (s = 0; s < 20000; s++) {
      if (s % 5000 == 0) print "node n" s
      print "stack s" s " max 1 holds c" s "\nstack t" s " max 1"
    }
    print "at 1000000000000 job first\nmove c0 to s0"
    for (s = 0; s < 20000; s++) print "at 0 job j" s " after first\nmove c" s " to t" 19999 - s
    printf "at 0 job last after"
    for (s = 0; s < 20000; s++) printf " j%d", s
    print "\nmove c0 to s0"
  }'
}

# Each of 20,000 jobs sends a container to one stack at the gate, and then shifts the one below it.
gate() {
  awk -v shape="$1" 'BEGIN {
    for (i = 0; i < 20000; i++) {
      if (i % 10000 == 0) print "node yard" i
      print "stack s" i " max 2 holds d" i " c" i "\nstack t" i " max 1"
    }
    print "node gate\nstack OUT max 20000"
    at = shape == "plain" ? "at 0 " : ""
    for (i = 0; i < 20000; i++) {
      if (!at) print "at 0 job j" i
      print at "move c" i " to OUT\n" at "move d" i " to t" i
    }
  }'
}

# 40,000 moves shift a row of containers along by one stack. Later, all four nodes are down at once.
row() {
  awk -v shape="$1" 'BEGIN {
    for (n = 0; n < 4; n++) {
      print "node n" n "\nat 36000000 crash n" n " for 1000"
      for (i = n; i <= 40000; i += 4) print "stack s" i " max 1" (i ? " holds c" i : "")
    }
    if (shape == "job") print "at 0 job shift"
    for (i = 1; i <= 40000; i++)
      print (shape == "job" ? "" : "at " 200 * i " ") "move c" i " to s" i - 1
  }'
}

yard 2 200000 80000 1000 | check "many stacks" 80000 || failed=1
yard 8 100000 60000 0 | check "large batches" 60000 --loss 20 || failed=1
shuttle 200000 | check "a long replay" 200000 --loss 40 || failed=1
shuttle 200000 | with_deadlines | check "a long replay of deadlines" 200000 --loss 40 || failed=1
tour job | check "a long job" 20000 --loss 20 --repeat 10 || failed=1
tour chain | check "a chain of jobs" 20000 --loss 20 --repeat 10 || failed=1
fan | check "many jobs at once" 20002 --loss 20 || failed=1
for shape in job plain; do
  gate $shape | check "a shared destination ($shape)" 40000 --loss 20 || failed=1
  row $shape | check "a power cut ($shape)" 40000 || failed=1
done
row job | check "a power cut with loss" 40000 --loss 20 || failed=1

exit $failed
