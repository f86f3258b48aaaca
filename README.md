# Yard moves without a vote

A simulated container terminal, whose ship, yard and gate stacks are held on different nodes. The nodes agree on batches of moves in advance, swap the stack contents that each move needs, and reach the same verdict separately, with no commit vote. The command puts them through delays, lost and repeated messages and crashes, and prints the outcomes and the final stacks.

    stet build
    tmp/main examples/morning.yard
    tmp/main examples/morning.yard --trace --seed 7 --loss 20 --repeat 10 --crashes 2

The first run begins like this ([test/morning.out](test/morning.out) has all of it). Move 3 is done before move 2, and move 4 has to be resubmitted.

    Moves, in the agreed order
    #  batch  try  move              predicted      done at  outcome
    1      1    1  OAK BAY2 -> BAY3  TIN OAK          10 ms  accepted
    2      2    1  WOOL BAY1 -> Y1   TEA RICE WOOL    37 ms  accepted
    3      2    1  FIGS LANE1 -> Y2  FIGS             35 ms  accepted
    4      3    1  RICE BAY1 -> Y2   TEA RICE WOOL    49 ms  stale, resubmitted
    5      4    2  RICE BAY1 -> Y2   TEA RICE         75 ms  accepted

`--help` lists the options. The same scenario and options always give the same run. The exit code is 0 after a run, even if moves were rejected, 1 for a mistake in the scenario, and 2 for a bad option or a file that can't be read.

## Scenarios
A scenario comes from a file or from standard input. Names are single words, declared before they're used, and times are in milliseconds.

    node ship
      stack BAY1 max 4 holds TEA RICE   # bottom to top, on the node above
    node yard
      stack Y1 max 3
    at 0 move RICE to Y1
    at 15 crash yard for 80

## How it works
1. **Predict** (src/desk.stet). A request goes to the node that holds its destination. That asks where the container is, and takes the answer's stack as the move's prediction.
2. **Agree** (src/sequencer.stet). Each node logs its part of the next batch, and sends it to the others. The batch is all the parts, in node order.
3. **Execute** (src/partition.stet). Each stack serves its moves in the agreed order, and sends its contents to the move's other stack. Both apply the same rule (src/terminal.stet). If the source isn't as predicted, the request goes back to step 1.
4. **Replay** (src/node.stet). A crash leaves only the logs of requests and batches. The node runs its batches again from the first stacks, and asks its peers for the contents that they had sent.

src/cluster.stet holds the nodes and the messages in flight, and src/simulation.stet chooses what happens to them next.

## What's proved
These are proved of the nodes' own code, for any number of nodes and any order of deliveries, losses, repeats and crashes. The claims are in src/cluster.stet, and src/serial.stet defines running moves one at a time.
- At every moment, the nodes have the same moves in the same order, though some may be behind. No crash takes back an agreed move.
- At every moment, any two nodes that have decided a move have the same verdict on it.
- Once the nodes have settled, the outcomes and the stacks are those of running the agreed moves one at a time.
- A move is only accepted if its container is on top, and it changes only the tops of stacks.
- Once the nodes have settled, each container is in as many places as at the start, and no stack that began within its limit is over it.

The proofs take it that a node's log survives a crash, that a crash falls between two of a node's steps, and that no message is corrupted or forged. They say nothing of a run that panics or never settles.

## What's only tested
- That every run settles, and that both of a move's stacks get to decide it.
- That each request ends with exactly one outcome, and is tried again after each stale attempt and no other.
- That unrelated moves overlap.
- Reading a scenario, which includes refusing a container that starts in two places.
- The simulated clock and network, and the printed report. test/large.sh checks the report of 50,000 requests against a serial run of its own.
