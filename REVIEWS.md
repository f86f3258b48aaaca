# Reviews

## 2027-01-07, after deadlines (de75ed8)
One bug, which is of speed. No wrong verdict, lost container or panic was found.

### What was tried
- 60,000 random scenarios with jobs, deadlines and outages, on 1 to 6 nodes, with up to 90% loss, 80% repeats and 30 random crashes. They included ties, outages of 0 ms, stacks with a max of 0 and times near the limit. A separate model worked out each move's turn from the trace, and agreed with every verdict, try number, "done at", job's ending, final stack and count of requests and jobs.
- The 16 given cases, malformed deadlines, keywords and other scripts as names, odd line endings, every option at its limit, a folder as input, a full disk, and piping the program into itself.
- Some 30 large runs: 1,000 nodes, 100,000 requests, 1,000 crashes in a job of 20,000 steps, the longest outage, tall stacks and many jobs that share a stack.

### Bug: jobs that share a destination take minutes once messages are lost
Each job sends a container out through one gate, and then shifts the one below it. There are three nodes and no crashes, and nothing goes stale.

    awk -v n=30000 'BEGIN {
      for (i = 0; i < n; i++) {
        if (i % (n / 2) == 0) print "node yard" i
        print "stack s" i " max 2 holds d" i " c" i "\nstack t" i " max 1"
      }
      print "node gate\nstack OUT max " n
      for (i = 0; i < n; i++) print "at 0 job j" i "\nmove c" i " to OUT\nmove d" i " to t" i
    }' | tmp/main --loss 20 | tail -5

**The right answer** takes seconds. The run takes 1 s with no loss, and losing a fifth of the messages should cost a small multiple of that, as it does elsewhere: one job of 20,000 steps takes 0.4 s with `--loss 20 --crashes 20`.

**The program** took four minutes, and sent 950 times as many messages as with no loss. Twice the jobs cost about four times as much. Times are rough, since several runs shared the machine, but the counts are exact.

| n | `--loss` | messages sent | time |
|-:|-:|-:|-:|
| 30,000 | 0 | 291,266 | 1 s |
| 30,000 | 1 | 9,503,362 | 10 s |
| 30,000 | 20 | 277,448,419 | 240 s |
| 20,000 | 20 | 124,917,064 | 75 s |
| 10,000 | 20 | 32,785,375 | 20 s |
| 10,000 | 50 | 200,387,580 | 86 s |

The same 60,000 moves as plain requests take 117,083,784 messages and 36 s with `--loss 20`.

### For the owner to decide
These break no written rule, and most follow from one in NOTES.md. Each was seen, and could hurt a user.

1. **A move can miss its deadline while every node is up and no message is being lost.** Here X is requested a minute after an 8-hour outage has ended, with ten minutes to spare. The nodes stay silent for 29 minutes after the restart, and X is too late. Without W's move, it's done in 31 ms. NOTES.md says that a node doesn't announce its restart. Should it, now that there are deadlines?

       node a
       stack A max 1 holds X
       node b
       stack B max 1
       stack C max 1 holds W
       stack D max 1
       at 0 crash a for 28800000
       at 1 move W to D
       at 28860000 move X to B by 29460000

2. **A move can be accepted, and done a day after its deadline.** This is the open question in NOTES.md. Take the first four lines above, add `at 0 move X to B by 50` and `at 5 crash a for 86400000`, and run with `--delay 1`. The report says `86400007 ms  accepted`, with no sign that a deadline was missed. B takes X at 4 ms and A gives it up a day later, where NOTES.md says that a container is only "briefly" in both.
3. **With loss, a short crash late in a run acts like a long outage.** After a job has taken one container round four nodes for 20,000 steps, a crash of 1 ms holds up the next move for 116 s with `--loss 20`, so it misses a deadline 30 s away. With no loss it takes 40 ms. Requests also pile up meanwhile, and resubmissions are unlimited. 20,000 requests, 200 ms apart, that shuttle one container between two nodes have 78 stale moves with `--loss 20`. With `--crashes 1 --seed 3` as well, they have 3,354,846, and take 2.7 GB.
4. **One move off a tall stack pads every row of the report.** A job moves 20,000 containers with 11-letter names onto one stack, and then takes the last one back. That 1.2 MB scenario takes 9 GB of memory and prints 4.8 GB, all but 2 MB of it spaces. Should one long prediction be allowed to overrun its column?
5. **With loss, `--crashes` still only meets the start of a long job.** It follows the ticket's formula, which leaves loss out. With `--crashes 50 --loss 20`, the job of 20,000 steps has its last crash at 746,113 ms, and is done at 2,332,531 ms.
6. **A lone CR or U+2028 counts as a space, though some editors show a new line.** `stack A max 9 holds X`, a CR and `stack B max 2` make one stack that holds `X stack B max 2`. A file with only CRs that begins `node a # ship` loses the rest to the comment, and prints an empty report. Both exit with 0.
7. **Names that look the same can be different containers.** `CAFÉ` is accepted in two stacks if its accent is encoded differently in each, and `X` is accepted beside an `X` that ends in a zero-width space. The report then seems to show one container twice.

### What README.md calls proved
Each sentence was read against its claims, and none was false. But the list could be taken to promise more than they do, so it now says beside the rules that:
- deadlines are proved of the stamps, whose timing is only tested, and nothing bounds when an accepted move is done
- the command's rules are about the scenario as it was read, so dropping a `by` or an `after` would break no claim
- a container is only proved to be in one place once the nodes have settled
- the proofs also rely on requests and waiting steps surviving a crash
