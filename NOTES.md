# Notes

## Open questions about the spec
- **Which stack's contents does a move predict?** We take it to be the stack that the container is lifted from. The destination only needs to have room, so a change there doesn't cause a resubmission.
- **Is a buried container dug out?** We take it that it isn't. The move is rejected for good, as is a move to a full stack.
- **Can a node be lost for good?** We take it that every node that crashes comes back with its log. No new batch is agreed while a node is down.

## Rules that must always hold
1. Every node has the same moves in the same order.
2. The outcomes and the final stacks are those of running the agreed moves one at a time, in order.
3. Every node that a move involves accepts or rejects it alike.
4. No container is lifted from under another.
5. No container ends up in two places, or is lost, and no stack grows past its limit.
6. Every requested move ends with one outcome. It's resubmitted only if its predicted stack had changed, so it's never carried out twice.

These hold whatever is delayed, lost or repeated, and whichever nodes crash.
