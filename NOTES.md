# Notes

## Open questions about the spec
- **Should requests be agreed in the order that they were made?** We take it that they needn't be. Any that are open together may be agreed in either order, and an outage keeps them open for as long as it lasts. Say that W is on X, and their node is down for ten minutes. A request for W, and one for X five minutes later, can end with X rejected as buried. To keep their order, a request would have to wait for the earlier ones on its stacks.
- **Should resubmissions be limited?** We take it that they aren't. A request goes on being stale for as long as its source keeps changing, and many requests for one container make each other stale: 4,000 that pile up in an outage take about 350,000 moves. A limit would need a new outcome, "gave up".
- **Which stack's contents does a move predict?** We take it to be the stack that the container is lifted from. The destination only needs to have room, so a change there doesn't cause a resubmission.
- **Is a buried container dug out?** We take it that it isn't. The move is rejected for good, as is a move to a full stack.
- **Can a node be lost for good?** We take it that every node that crashes comes back with its log. While it's down, the others can only finish a batch that it had already proposed its part of. So every later move waits, even one that doesn't touch it.

## Rules that must always hold
1. Every node has the same moves in the same order.
2. The outcomes and the final stacks are those of running the agreed moves one at a time, in order.
3. Every node that a move involves accepts or rejects it alike.
4. No container is lifted from under another.
5. No container ends up in two places, or is lost, and no stack grows past its limit.
6. Every requested move ends with one outcome. It's resubmitted only if its predicted stack had changed, so it's never carried out twice.
7. A move is only rejected for a reason that's true when its turn comes.

These hold whatever is delayed, lost or repeated, and whichever nodes crash.

## Other rules
- A request's time is when it's handed in. A resubmitted one goes behind those agreed meanwhile.
- If several verdicts apply, the first of these is given: stale, already there, buried, no room.
- A node that's replaying answers searches from its stacks as they are so far, so that prediction may be stale from the start.
- A request whose node is down waits, and is handed in when the node restarts. Messages that reach a node while it's down are lost.
- A message from a node to itself takes no time, and isn't counted or touched by `--loss` or `--repeat`. A repeat counts as sent, and may itself be lost or repeated. The count of lost messages includes those that reached a node while it was down.
- Outages of one node that overlap count as one crash, so the report may count fewer than `--crashes` asked for. Random crashes begin no later than ten of the longest delays after the last request, and last up to ten.
- A node asks again for what it lacks once every longest round trip. It waits longer, up to an hour, the longer it has been stuck. It stops being stuck when it logs a batch, decides a move or restarts. A node that restarts doesn't announce it, so a stuck one may not notice until it next asks.
- A move's two stacks act at different moments, so a container can briefly be seen in both or neither. No other move can run on the stack that's behind.
- A move's "done at" is when both its stacks had first decided it. Replays don't change that.
- A scenario's times are at most 10^12 ms, which keeps the simulated clock in range.
