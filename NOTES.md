# Notes

## Open questions about the spec
None.

## Rules that must always hold
These hold whatever is delayed, lost or repeated, and whichever nodes crash.

1. Every node has the same moves in the same order.
2. The outcomes and the final stacks are those of running the agreed moves one at a time, in order, each at the time that its turn came.
3. Every node that a move involves accepts or rejects it alike.
4. No container is lifted from under another.
5. No container ends up in two places, or is lost, and no stack grows past its limit.
6. Every request ends with exactly one outcome, which for a job's step may be that it's skipped. It's resubmitted only if its predicted stack had changed, so it's never carried out twice.
7. A move is only rejected for a reason that's true when its turn comes. So none is too late unless it has a deadline, and that has passed.
8. No step is agreed until every earlier step of its job, and of the jobs that it's after, has succeeded.
9. No step is skipped unless its job stopped or was skipped.
10. A move that's too late moves nothing, and is never tried again.
11. Once every node is back and has replayed, no move goes on waiting because an outage was long.
12. A restarted node never predicts from contents older than those that the stack had reached before any crash.

## Other rules

### Requests and verdicts
- A request is handed in at its time or, if its node is down then, when the node restarts. Plain requests that are open together may be agreed in either order, however far apart their times are.
- A resubmitted request goes behind those agreed meanwhile. It can go stale any number of times, for as long as its source keeps changing, or until it's too late.
- A move's two stacks act at different moments, and no other move can run on the one that's behind. A replay doesn't change a move's "done at".

### Jobs and deadlines
- If a job has no steps when another statement ends it, that's the mistake that's reported, even if the statement has one too.
- At a job's time, each of its steps is handed to its destination's node. Hearing from the stacks of a move that it waits for can take a round trip, even if they decided long ago.
- A stack reaches a move when its node has logged it and the stack has decided all its earlier moves, which after a crash it has to do again. A deadline goes by the first time that it does.
- Nothing happens at a deadline itself. A move that's held up stays open until its turn comes, and is rejected then. One whose turn came in time is never given up, since either stack may have acted already (rules 3 and 5), and asking it first would be a vote.

### Crashes and the network
- A crashed node always comes back, with its log. Until then, its peers can only finish a batch that it had already proposed its part of. Every later move waits, even one that doesn't touch it.
- Outages of one node that overlap count as one crash, so the report may count fewer than `--crashes` asked for.
- Random crashes begin no later than ten of the longest delays after the last request, and last up to ten. For that alone, a step's time is the later of its job's time and four longest delays after the time of each step that it waits for.
- A message that reaches a node while it's down is lost, and counted as lost. A repeat counts as sent, and may itself be lost or repeated.
- A message from a node to itself takes no time, and isn't counted or touched by `--loss` or `--repeat`.

### Retries and restarts
- A node retries once every longest round trip, and waits longer, up to an hour, the longer it has been stuck. It stops being stuck when it logs a batch, decides a move, begins a step that was waiting, restarts or hears that a peer has, or when it gets other work while it had nothing to ask or only its waiting steps were stuck.
- A retry sends each question until it's answered or promised an answer, each promised answer until it's thanked for, and the news of a restart until each peer has replied. A peer that has been silent through n retries only gets 500/n of the questions, rounded up, and as many answers.
- When a stack's replay is over, it answers the searches that are waiting for it at once, in the order of their lines in the scenario.
