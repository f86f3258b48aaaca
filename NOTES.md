# Notes

## Open questions about the spec
None.

## Rules that must always hold
1. Every node has the same moves in the same order.
2. The outcomes and the final stacks are those of running the agreed moves one at a time, in order, each at the time that its turn came.
3. Every node that a move involves accepts or rejects it alike.
4. No container is lifted from under another.
5. No container ends up in two places, or is lost, and no stack grows past its limit.
6. Every request ends with exactly one outcome, which for a job's step may be that it's skipped. It's resubmitted only if its predicted stack had changed, so it's never carried out twice.
7. A move is only rejected for a reason that's true when its turn comes.
8. No step is agreed until every earlier step of its job, and of the jobs that it's after, has succeeded.
9. No step is skipped unless its job stopped or was skipped.
10. No move is too late unless it has a deadline, and that has passed.
11. A move that's too late moves nothing, and is never tried again.
12. Once every node is back and has replayed, no move goes on waiting because an outage was long.
13. A restarted node never predicts from contents older than those that the stack had reached before any crash.

These hold whatever is delayed, lost or repeated, and whichever nodes crash.

## Other rules
- Plain requests keep no order. Any that are open together may be agreed in either order, and an outage keeps them open for as long as it lasts.
- Resubmissions are unlimited. A request goes on being stale for as long as its source keeps changing, or until it's too late.
- Only a move's source is predicted. A change at its destination doesn't cause a resubmission.
- Nothing is dug out unasked. A move of a buried container is rejected for good, as is a move to a full stack.
- A crashed node always comes back, with its log. Until its peers notice, they can only finish a batch that it had already proposed its part of. Every later move waits, even one that doesn't touch it.
- A request's time is when it's handed in. A resubmitted one goes behind those agreed meanwhile.
- At a job's time, each of its steps is handed to the node of its destination, where it waits. It begins when that node has heard from both stacks of each move that it waits for, which can take a round trip even if they were decided long ago. It begins only once, whatever crashes.
- Any statement but a `move` ends a job. If the job has no steps by then, that's the mistake that's reported.
- If several verdicts apply, the first of these is given: too late, stale, already there, buried, no room.
- A move is too late if either of its stacks first reaches it after its deadline. A stack reaches a move when its node has logged it and the stack has decided all its earlier moves, which after a crash it has to do again. A replay goes by the first time.
- A move whose turn came in time may be done after its deadline, however long after. Neither stack can give up by then, since the other may have acted already (rules 3 and 5), and asking it first would be a vote.
- Nothing happens at a deadline itself. A move that's held up stays open until its turn comes, and is rejected then.
- After a restart, a stack answers no search until it has decided all the moves that were in its node's log. It then answers those that are waiting at once, in the order of their lines in the scenario.
- A request whose node is down waits, and is handed in when the node restarts. Messages that reach a node while it's down are lost.
- A message from a node to itself takes no time, and isn't counted or touched by `--loss` or `--repeat`. A repeat counts as sent, and may itself be lost or repeated. The count of lost messages includes those that reached a node while it was down.
- Outages of one node that overlap count as one crash, so the report may count fewer than `--crashes` asked for. Random crashes begin no later than ten of the longest delays after the last request, and last up to ten. For that alone, a step's time is the later of its job's time and four longest delays after the time of each step that it waits for.
- A node asks again for what it lacks once every longest round trip, until it's answered or promised an answer. A peer that has promised sends the answer when it has one, and again at its own retries until it's thanked. A restart cancels the node's promises. If a peer has been silent through n retries, a node only repeats 500/n of its questions to it, rounded up, and as many answers.
- Retries slow down. A node waits longer, up to an hour, the longer it has been stuck. It stops being stuck when it logs a batch, decides a move, begins a step that was waiting, restarts or hears that a peer has, or when it gets other work while it had nothing to ask or only its waiting steps were stuck.
- A node asks nothing for a waiting step until a move that the step waits for is agreed.
- A node that restarts tells every other node so, again and again until each has answered.
- A move's two stacks act at different moments, so a container can be seen in both or neither until the second has. No other move can run on the stack that's behind.
- A move's "done at" is when both its stacks had first decided it. Replays don't change that.
- A scenario's times are at most 10^12 ms, which keeps the simulated clock in range.
