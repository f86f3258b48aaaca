# Reviews

## 2027-01-07, after deadlines (de75ed8)
One bug, which is of speed. No wrong verdict, lost container or panic was found.

### What was tried
- 60,000 random scenarios with jobs, deadlines and outages, on 1 to 6 nodes, with up to 90% loss, 80% repeats and 30 random crashes. They included ties, outages of 0 ms, stacks with a max of 0 and times near the limit. A separate model worked out each move's turn from the trace, and agreed with every verdict, try number, "done at", job's ending, final stack and count of requests and jobs.
- The 16 given cases, malformed deadlines, keywords and other scripts as names, odd line endings, every option at its limit, a folder as input, a full disk, and piping the program into itself.
- Some 30 large runs: 1,000 nodes, 100,000 requests, 1,000 crashes in a job of 20,000 steps, the longest outage, tall stacks and many jobs that share a stack.

### Bug: jobs that share a destination take minutes once messages are lost
Each job sends a container out through one gate, and then shifts the one below it. There are three nodes and no crashes, and nothing goes stale.

    awk -v n=30000 'BEGIN {
      for (i = 0; i < n; i++) {
        if (i % (n / 2) == 0) print "node yard" i
        print "stack s" i " max 2 holds d" i " c" i "\nstack t" i " max 1"
      }
      print "node gate\nstack OUT max " n
      for (i = 0; i < n; i++) print "at 0 job j" i "\nmove c" i " to OUT\nmove d" i " to t" i
    }' | tmp/main --loss 20 | tail -5

**The right answer** takes seconds. The run takes 1 s with no loss, and losing a fifth of the messages should cost a small multiple of that, as it does elsewhere: one job of 20,000 steps takes 0.4 s with `--loss 20 --crashes 20`.

**The program** took four minutes, and sent 950 times as many messages as with no loss. Twice the jobs cost about four times as much. Times are rough, since several runs shared the machine, but the counts are exact.

| n | `--loss` | messages sent | time |
|-:|-:|-:|-:|
| 30,000 | 0 | 291,266 | 1 s |
| 30,000 | 1 | 9,503,362 | 10 s |
| 30,000 | 20 | 277,448,419 | 240 s |
| 20,000 | 20 | 124,917,064 | 75 s |
| 10,000 | 20 | 32,785,375 | 20 s |
| 10,000 | 50 | 200,387,580 | 86 s |

The same 60,000 moves as plain requests take 117,083,784 messages and 36 s with `--loss 20`.

### For the owner to decide
These break no written rule, and most follow from one in NOTES.md. Each was seen, and could hurt a user.

1. **A move can miss its deadline while every node is up and no message is being lost.** Here X is requested a minute after an 8-hour outage has ended, with ten minutes to spare. The nodes stay silent for 29 minutes after the restart, and X is too late. Without W's move, it's done in 31 ms. NOTES.md says that a node doesn't announce its restart. Should it, now that there are deadlines?

       node a
       stack A max 1 holds X
       node b
       stack B max 1
       stack C max 1 holds W
       stack D max 1
       at 0 crash a for 28800000
       at 1 move W to D
       at 28860000 move X to B by 29460000

2. **A move can be accepted, and done a day after its deadline.** This is the open question in NOTES.md. Take the first four lines above, add `at 0 move X to B by 50` and `at 5 crash a for 86400000`, and run with `--delay 1`. The report says `86400007 ms  accepted`, with no sign that a deadline was missed. B takes X at 4 ms and A gives it up a day later, where NOTES.md says that a container is only "briefly" in both.
3. **With loss, a short crash late in a run acts like a long outage.** After a job has taken one container round four nodes for 20,000 steps, a crash of 1 ms holds up the next move for 116 s with `--loss 20`, so it misses a deadline 30 s away. With no loss it takes 40 ms. Requests also pile up meanwhile, and resubmissions are unlimited. 20,000 requests, 200 ms apart, that shuttle one container between two nodes have 78 stale moves with `--loss 20`. With `--crashes 1 --seed 3` as well, they have 3,354,846, and take 2.7 GB.
4. **One move off a tall stack pads every row of the report.** A job moves 20,000 containers with 11-letter names onto one stack, and then takes the last one back. That 1.2 MB scenario takes 9 GB of memory and prints 4.8 GB, all but 2 MB of it spaces. Should one long prediction be allowed to overrun its column?
5. **With loss, `--crashes` still only meets the start of a long job.** It follows the ticket's formula, which leaves loss out. With `--crashes 50 --loss 20`, the job of 20,000 steps has its last crash at 746,113 ms, and is done at 2,332,531 ms.
6. **A lone CR or U+2028 counts as a space, though some editors show a new line.** `stack A max 9 holds X`, a CR and `stack B max 2` make one stack that holds `X stack B max 2`. A file with only CRs that begins `node a # ship` loses the rest to the comment, and prints an empty report. Both exit with 0.
7. **Names that look the same can be different containers.** `CAFÉ` is accepted in two stacks if its accent is encoded differently in each, and `X` is accepted beside an `X` that ends in a zero-width space. The report then seems to show one container twice.

### What README.md calls proved
Each sentence was read against its claims, and none was false. But the list could be taken to promise more than they do, so it now says beside the rules that:
- deadlines are proved of the stamps, whose timing is only tested, and nothing bounds when an accepted move is done
- the command's rules are about the scenario as it was read, so dropping a `by` or an `after` would break no claim
- a container is only proved to be in one place once the nodes have settled
- the proofs also rely on requests and waiting steps surviving a crash

## 2027-01-07, a second look at the same code (729713a)
One more bug, which is also of speed. No wrong verdict, lost container or panic was found.

### What was tried
- 10,000 random scenarios, each compared with runs that should match it, and all did. Without deadlines they print what the build before deadlines did, and without jobs what the build before jobs did. Distant deadlines, repeated names in `after` and plain requests written as one-step jobs changed no decision. Adding nearly 10^12 ms to every time only shifted the times.
- Input through links, a named pipe and oddly named files, 1.4 GB of comments, a writer and a reader that stall for 70 s, closed input and output, signals, a `by` or a `move` in the wrong place, and control characters.
- Replays of jobs that use thousands of stacks, several nodes that crash together, outages that touch, and requests that compete for one source.

### Bug: after a power cut, replaying a long job takes minutes
One job shifts a row of containers along by one stack. Long after it's done, all four nodes are down for a second. Unlike the bug above, no message is lost and no destination is shared.

    row() { awk -v n=$1 'BEGIN {
      for (k = 0; k < 4; k++) {
        print "node n" k "\nat 36000000 crash n" k " for 1000"
        for (i = k; i <= n; i += 4) print "stack s" i " max 1" (i ? " holds c" i : "")
      }
      print "at 0 job shift"
      for (i = 1; i <= n; i++) print "move c" i " to s" i - 1
    }'; }
    row 80000 | tmp/main | tail -5

**The right answer** takes a few seconds. Each node replays its log once, which should cost no more than running the job did. With just n0's crash, the run takes 1.2 s and 2,473,594 messages.

**The program** took over five minutes, though every step was accepted as it should be. Twice the steps cost four times the messages.

| steps | messages, no crash | time | messages, power cut | time |
|-:|-:|-:|-:|-:|
| 20,000 | 588,026 | 0.3 s | 51,156,532 | 10 s |
| 40,000 | 1,176,546 | 0.5 s | 203,256,357 | 59 s |
| 80,000 | 2,353,594 | 1 s | 812,433,776 | 322 s |

The 20,000 steps take 53 s with `--loss 50`. With no loss, they cost about the same as in the table if they're plain requests 200 ms apart, or if the nodes restart a second apart. 80,000 steps between random stacks take only 2 s with the same power cut.

### For the owner to decide
These break no rule in NOTES.md. Each was seen, and could hurt a user.

1. **A replay can cost a move its deadline, even between two nodes that never crashed.** Here c2000 has been in LANE for ten hours, and every node is up when it's requested. The report says `c2000 s2000 -> TRUCK` and `rejected: too late`, naming a stack that it left two moves earlier. That happens with 50 of 100 seeds, and with `--seed 2` it's accepted in 25 ms. NOTES.md lets a replaying node answer searches, which used to cost only a resubmission. Should it still?

       { printf 'node gate\nstack LANE max 1\nnode truck\nstack TRUCK max 1\n'; row 2000
         printf 'move c2000 to LANE\nat 36002000 move c2000 to TRUCK by 36007000\n'; } | tmp/main

2. **With no faults at all, a job can stop at a step whose container is already there.** X is at the bottom of Y, while eight jobs each put 20 containers on Y from another node. A job that begins at 100 with `move X to Y by 600` goes stale 27 times, and is then too late, though X never moved. It's too late with 27 of 100 seeds.
3. **On one node, a discharge written as plain requests grows with the cube of its size.** 800 containers in one stack, requested top down at time 0, make a scenario of 20 KB. All are accepted, but after 319,600 stale moves, with 5.7 GB of memory and a report of 1.3 GB. Half as many take 0.8 GB.
4. **Even with no loss, `--crashes` can miss the end of a job of 50 steps.** It follows the ticket's formula, but the crashes themselves slow the job. Take `row 50` without its crash lines. With `--crashes 30`, the last crash typically met step 28, and never a step after 38, in 100 seeds. With `--delay 1 --crashes 1`, none came after step 35, in 500.
5. **The longest outage is slow if requests are waiting for it.** With `crash ship for 1000000000000`, the nearest thing to a node that never returns, 1,000 requests for the ship's containers on three nodes take 97 s and 556 million messages. An outage of a day takes 0.02 s.
6. **Outages that touch depend on the order of their lines.** `at 0 crash b for 100` followed by `at 100 crash b for 100` counts two crashes, and b restarts, takes requests and sends messages at 100. With the lines swapped it counts one, and b stays down.
