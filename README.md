# Yard moves without a vote

A simulated container terminal, whose ship, yard and gate stacks are held on different nodes. The nodes agree on batches of moves in advance, swap the values that each move needs, and reach the same verdict separately, with no commit vote. The command puts them through delays, lost and repeated messages and crashes, and prints the outcomes and the final stacks.

    stet build
    tmp/main examples/morning.yard
    tmp/main examples/morning.yard --trace --seed 7 --loss 20 --repeat 10 --crashes 2
    tmp/main examples/call.yard
    tmp/main examples/cutoff.yard

The first run begins like this ([test/morning.out](test/morning.out) has all of it). Move 3 is done before move 2, and move 4 has to be resubmitted.

    Moves, in the agreed order
    #  batch  try  move              predicted      done at  outcome
    1      1    1  OAK BAY2 -> BAY3  TIN OAK          10 ms  accepted
    2      2    1  WOOL BAY1 -> Y1   TEA RICE WOOL    37 ms  accepted
    3      2    1  FIGS LANE1 -> Y2  FIGS             35 ms  accepted
    4      3    1  RICE BAY1 -> Y2   TEA RICE WOOL    49 ms  stale, resubmitted
    5      4    2  RICE BAY1 -> Y2   TEA RICE         75 ms  accepted

`--help` lists the options. The same scenario and options always give the same run. The exit code is 0 after a run, even if moves were rejected, 1 for a mistake in the scenario, 2 for a bad option or a file that can't be read, and 3 if the report couldn't be written.

## Scenarios
A scenario comes from a file or from standard input. Names are single words, declared before they're used, and times are in milliseconds. A word that begins with `#` starts a comment. A name can't have a `#` in it, and a container can't be called `-`, which is how the report shows an empty stack.

A line ends at a line feed, a carriage return or the two together (CRLF), and so does its comment. Mistakes are numbered by those lines. Editors disagree about whether U+0085, U+2028 and U+2029 end a line, so each is a mistake, even in a comment.

    node ship
      stack BAY1 max 4 holds TEA RICE   # bottom to top, on the node above
    node yard
      stack Y1 max 3
    at 0 move RICE to Y1
    at 15 crash yard for 80

## Jobs
Plain requests keep no order. A job is a list of moves that run in the order they were planned.

    at 0 job unload
      move WOOL to Y1
      move RICE to Y2
    at 0 job load after unload
      move FIGS to BAY1

A job's steps are the `move` lines that follow it, with only blank lines and comments between, and it needs at least one. `after` lists one or more jobs that are declared above.

- A job begins once its time has come and every job that it's after is done.
- Each step is a request like any other. It succeeds if it's accepted or already there, though the latter still prints and counts as rejected. The next step begins once both stacks have decided that success.
- A step that's rejected as too late, buried or no room stops its job. Nothing is undone, and the later steps are skipped. So is every job that's after a stopped or skipped one.
- Jobs reserve nothing, so other moves may come between steps. They survive crashes, and wait for a node that's down.

With jobs, the report names each move's step, counts the steps that were skipped, and says how each job ended. The trace shows when each step begins. [examples/call.yard](examples/call.yard) is a ship's call on three nodes, and this is from [its report](test/call.out):

    Jobs
    job      steps   outcome
    fore     3 of 3  done at 119 ms
    aft      2 of 2  done at 92 ms
    load     3 of 3  done at 317 ms
    deliver  1 of 3  stopped at #11
    tidy     0 of 1  skipped after deliver

## Deadlines
A plain move or a job's step may end with a deadline. That's a time on the scenario's clock, no earlier than the move's own time or its job's.

    at 20 move WOOL to Y1 by 500
    at 0 job load after unload
      move FIGS to BAY1 by 900

- A move whose turn comes after its deadline ends as `rejected: too late`, whatever held it up. The deadline itself is still in time, and a resubmitted move keeps it.
- A move's turn comes when both its stacks have reached it in the agreed order. They still have to swap readings, so a move that was in time can be done after its deadline, and long after if a node crashes just then.
- Too late comes before every other verdict, stale included. The move is still predicted, agreed, listed and traced, and counts as rejected. It moves nothing, and is never tried again.
- A step that's too late stops its job. A skipped step stays skipped, whatever its deadline.

In [examples/cutoff.yard](examples/cutoff.yard), an outage costs a truck its slot, and a ship its last container ([the report](test/cutoff.out)).

## How it works
1. **Predict** (src/desk.stet). A request goes to the node that holds its destination. That asks where the container is, and takes the answer's stack as the move's prediction.
2. **Agree** (src/sequencer.stet). Each node logs its part of the next batch, and sends it to the others. The batch is all the parts, in node order.
3. **Execute** (src/partition.stet). Each stack serves its moves in the agreed order. The source sends its contents to the destination, which sends its height to the source. Both apply the same rule (src/terminal.stet). If the source isn't as predicted, the request goes back to step 1.
4. **Replay** (src/node.stet). A crash leaves only the logs of requests and batches, and the stamps described below. The node runs its batches again from the first stacks, and asks its peers for the values that they had sent. It tells them that it's back, so that they don't go on waiting. A stack answers no search until its own replay is over, so only a request for one of its containers waits for that.

A job's step waits at its destination's node before it's predicted (src/waitlist.stet). When that node logs a move that the step is waiting for, it asks both of the move's stacks for a receipt, which each sends once it has decided. That's no vote, since no stack waits for a receipt. The waiting steps are on the node's disk, and after a crash it asks for their receipts again.

When a stack first reaches a move that has a deadline, its node stamps the time on its disk. The stack sends that stamp with its contents or its height, and both stacks compare the later of the two with the deadline. So they agree with no extra message, and a replay gives the same verdict however late it runs.

A node asks again for what it lacks, in case a message was lost (src/questions.stet). A peer that can't answer yet promises to, and from then on it's the peer that repeats the answer until it has come (src/debts.stet). So a move that's far back in a queue sends nothing while it waits. A restart cancels a node's promises, and its peers ask again.

src/cluster.stet holds the nodes and the messages in flight, and src/simulation.stet chooses what happens to them next.

## What's proved
These are proved of the nodes' own code, for any number of nodes and any order of deliveries, losses, repeats and crashes (src/cluster.stet and src/serial.stet).

At every moment:
- The nodes have the same moves, in the same order and the same batches, though some may be behind. No crash takes back an agreed move.
- Any two nodes that have decided a move have the same verdict on it. Every decision, even in a replay, is the one that running the agreed moves one at a time gives.
- A move is only accepted if its container is on top, and it changes only the tops of stacks.
- A move is only rejected for a true reason: its container is under another or already there, its destination is full, or it's too late.
- No move is too late unless it has a deadline, and that has passed. A move that's too late moves nothing.
- Every agreed move has the container, the destination and the deadline of a request that was handed in.
- A request is only tried again after a stale move. So none is carried out twice, or tried again after it was rejected.
- In the agreed order, a step only comes after all the steps that it waits for have succeeded.
- When a node looks for a container, any prediction that it makes is that stack after all the moves that were in its log when it last started, or after more (`Node.find`). That every answer to a search is made this way is only tested.

Once the nodes have settled, which means that they have the same batches and nothing left to do:
- The source's node and the destination's node have both decided every move.
- Every request that was handed in has exactly one outcome. It's only skipped if it waits for a step that didn't succeed.
- The outcomes and the stacks are those of running the agreed moves one at a time.
- No container has been lost or doubled, and no stack has grown past its limit. While a move is half done, its container can be in both stacks or neither.
- A move whose turn came after its deadline is too late, and no other is. This is proved of the times that its two stacks stamped, which never change. That they stamp it just as they reach it is only tested. Nothing promises that an accepted move is done by its deadline.

These are proved of the command (src/scenario.stet and src/main.stet). They're about the scenario as it was read. That it's read as you wrote it, with every move, `by` and `after`, is only tested.
- A scenario that's accepted starts each container in exactly one place, and each stack within its limit. Its moves and crashes name only things that exist, and no deadline is earlier than its move's time.
- Each container ends in exactly one place, and no stack is over its limit. The outcomes and stacks are those of running the agreed moves one at a time, with deadlines judged as above.
- In the agreed order, a step only comes after every earlier step of its job, and of the jobs that it's after, has succeeded. It's only skipped if one of those didn't succeed, and a plain request never is.

The proofs assume that:
- a node's disk survives a crash, with its requests, waiting steps, batches and stamps
- a crash never catches a node halfway through handling a message or a request
- the nodes share one clock
- no message is corrupted or forged

They don't show that a run ever ends, how long it takes or that it doesn't panic, and they don't cover the printing of the report.

## What's checked on every run
If one of these failed, the command would panic and print no report.
- The simulation hands the nodes each of the scenario's requests once, and no others. src/main.stet's claim of one outcome for each of the scenario's requests relies on this check.
- The clock that the nodes are given never goes back.
- The nodes have settled when nothing is left to happen.

## What's only tested
- That every run settles, and doesn't panic.
- That every answer to a search has the newest contents that its stack has ever had, whatever crashes, and that a request's tries are numbered 1, 2, 3 and so on.
- That the moves are soon done once every node is back, however long the outages were, and that every promise of an answer is kept or cancelled.
- That unrelated moves and jobs overlap, and that a waiting step holds up nobody else.
- That a step begins once, no sooner than its job's time, and only when both stacks have decided what it waits for. So without crashes, a job that has its stacks to itself never goes stale.
- That a stack stamps a move just as it first reaches it, by the clock that the trace shows. src/report.tests works out each move's turn from the trace, and checks that deadlines which are met change nothing that's printed.
- That a valid scenario is accepted and read as it was written, and the messages for one that isn't.
- The simulated clock and network. src/simulation.tests follows each message of generated runs, to check its delay, the counts and the waits between retries, and src/main.tests checks each option against what `--help` says.
- That a message costs no more in a large run, such as one of 40,000 steps (test/scale.sh), and that a destination sends only its height.
- That the messages grow no faster than a queue of moves does, even with losses, a power cut or a node that stays down.
- The printed report, including how it says that each job ended. src/report.tests checks the trace, the tables and the summary of generated runs against the scenario and each other. test/large.sh checks the outcomes and stacks of 50,000 requests against a serial run of its own, though of a move that's too late it only checks that its deadline had passed.
