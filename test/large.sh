#!/bin/sh
# Runs 50,000 requests on 10 nodes and 5,000 stacks, over a bad network and with crashes. Then it
# runs the printed moves one at a time, and compares the printed outcomes and stacks with that.
# The moves to every tenth stack are due by 5000 ms, and only those may be too late after that.
set -eu

awk 'BEGIN {
  srand(1)
  for (s = 0; s < 5000; s++) {
    if (s % 500 == 0) print "node n" s / 500
    print "stack s" s " max 4 holds c" 2 * s " c" 2 * s + 1
  }
  for (m = 0; m < 50000; m++) {
    move = "at " int(m / 10) " move c" int(rand() * 10000) " to s" int(rand() * 5000)
    print move (move ~ /0$/ ? " by 5000" : "")
  }
}' > scenario

"$PROGRAM" scenario --loss 10 --repeat 10 --crashes 10 > out

awk '
  function words(first, last,    i, text) {
    text = ""
    for (i = first; i <= last; i++) text = text " " $i
    return text
  }
  function wrong(why) { print why ": " $0; failed = 1; exit 1 }

  FILENAME == "scenario" { if ($1 == "stack") { held[$2] = words(6, NF); height[$2] = 2 }; next }

  $6 == "->" {
    container = $4; from = $5; to = $7
    for (ms = 8; $ms != "ms"; ms++) {}
    if ($NF == "late" && to ~ /0$/ && $(ms - 1) > 5000) { verdict = " rejected: too late"; late++ }
    else if (held[from] != words(8, ms - 2)) verdict = " stale, resubmitted"
    else if (from == to) verdict = " rejected: already there"
    else if ($(ms - 2) != container) verdict = " rejected: buried"
    else if (height[to] == 4) verdict = " rejected: no room"
    else {
      verdict = " accepted"
      held[from] = words(8, ms - 3); height[from]--
      held[to] = held[to] " " container; height[to]++
    }
    if (verdict != words(ms + 1, NF)) wrong("expected" verdict)
    if (verdict !~ /stale/) ended++
  }

  $1 ~ /^n[0-9]$/ {
    if (words(3, NF) != (held[$2] == "" ? " -" : held[$2])) wrong("expected" held[$2])
    stacks++
  }

  END {
    if (!failed && (ended != 50000 || stacks != 5000 || !late))
      wrong(ended " ended, " late + 0 " late, " stacks " stacks")
  }
' scenario out
