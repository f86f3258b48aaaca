# Yard moves without a vote

This program simulates a container terminal whose ship, yard and gate stacks are recorded on different computers, called nodes. It shows that the nodes can move containers between their stacks without voting on whether to commit each move. They agree on the order of the moves in advance, swap the values that each move needs, and reach the same verdict separately.

You describe a terminal and its moves in a scenario. The command puts the nodes through that scenario, with delays, lost and repeated messages and crashes, and prints each move's outcome and the final stacks.

## A first run
This scenario is [examples/first.yard](examples/first.yard). It asks for three containers to be taken from a ship to a stack in the yard that has room for two.

    # Times are in milliseconds, and a stack's containers are listed from the bottom to the top.
    node ship
      stack BAY max 3 holds TEA RICE WOOL
    node yard
      stack Y1 max 2

    at 0 move WOOL to Y1
    at 5 move RICE to Y1
    at 100 move TEA to Y1

Each `move` line is a **request**, and the nodes handle it in three stages.

1. They find the container, and **predict** that the stack it's in, the move's source, will hold the same when the move runs.
2. They agree on a **batch**, which is the next few moves in order.
3. The source and the destination each decide the move when its turn comes. If the source is no longer as predicted, the move is **stale**. It then moves nothing, and the request is resubmitted for another try.

Build the program and run the scenario from the project's top folder:

    stet build
    tmp/main examples/first.yard

It prints this report:

    Moves, in the agreed order
    #  batch  try  move            predicted      done at  outcome
    1      1    1  WOOL BAY -> Y1  TEA RICE WOOL    34 ms  accepted
    2      2    1  RICE BAY -> Y1  TEA RICE WOOL    40 ms  stale, resubmitted
    3      3    2  RICE BAY -> Y1  TEA RICE         69 ms  accepted
    4      4    1  TEA BAY -> Y1   TEA             132 ms  rejected: no room

    Final stacks
    node  stack  bottom to top
    ship  BAY    TEA
    yard  Y1     WOOL RICE

    Requests: 2 accepted, 1 rejected
    Moves: 4 agreed, 1 stale, 0 overtook an earlier one
    Messages: 36 sent, 0 lost, 0 repeated
    Crashes: 0

RICE was first seen with WOOL on top of it. WOOL had left by the time its turn came, so move 2 was stale, and the second try was accepted. That filled Y1, so there was no room for TEA. The column "done at" says when both of a move's stacks had decided it. Unrelated moves may overlap, so one can overtake another that's ahead of it in the agreed order.

A move's outcome is the first of these that applies.

| Outcome | What it means |
|-|-|
| rejected: too late | The move has a deadline, and its turn came after that. |
| stale, resubmitted | The source isn't as predicted. A change at the destination doesn't make a move stale. |
| rejected: already there | The container is already in the destination. |
| rejected: buried | The container is under another. Nothing is dug out unless you ask for it. |
| rejected: no room | The destination is full. |
| accepted | The container is now on top of the destination. |

A request that's rejected is never tried again.

## Options and exit codes
A seed chooses every delay and fault, so the same scenario and options always give the same run. This command takes another seed, loses 20% of the messages, repeats 10% and adds two crashes. It also prints a trace of what each node did, and when. `--help` lists all the options.

    tmp/main examples/first.yard --trace --seed 7 --loss 20 --repeat 10 --crashes 2

The exit code is 0 after a run, even if moves were rejected. It's 1 for a mistake in the scenario, 2 for a bad option or a file that can't be read, and 3 if the report couldn't be written.

## Scenarios
A scenario comes from a file or from standard input, and has one statement on each line.

| Statement | What it does |
|-|-|
| `node ship` | Declares a node. |
| `stack BAY max 4 holds TEA RICE` | Declares a stack on the node above, with its containers from the bottom to the top. An empty stack has no `holds`. |
| `at 0 move RICE to Y1` | Makes a plain request, which is one that's not part of a job. |
| `at 15 crash yard for 80` | Takes a node down for that long. It forgets its stacks, and rebuilds them by replaying the agreed moves. |

[examples/morning.yard](examples/morning.yard) uses all of these on three nodes, and [test/morning.out](test/morning.out) is its report.

Names are single words, declared before they're used. Times are in milliseconds, up to 10^12. A word that begins with `#` starts a comment. A name can't have a `#` in it, and a container can't be called `-`, which is how the report shows an empty stack.

A line ends at a line feed, a carriage return or the two together (CRLF), and so does its comment. Mistakes are numbered by those lines. Editors disagree about whether U+0085, U+2028 and U+2029 end a line, so each is a mistake, even in a comment.

## Jobs
Plain requests keep no order. A job is a list of moves that run in the order they were planned.

    at 0 job unload
      move WOOL to Y1
      move RICE to Y2
    at 0 job load after unload
      move FIGS to BAY1

A job's steps are the `move` lines that follow it, with only blank lines and comments between. Any other statement ends the job, which needs at least one step. `after` lists one or more jobs that are declared above.

- A job begins once its time has come and every job that it's after is done.
- Each step is a request like any other. It succeeds if it's accepted or already there, though the latter still prints and counts as rejected. The next step begins once both stacks have decided that success.
- A step that's rejected as too late, buried or no room stops its job. Nothing is undone, and the later steps are skipped. So is every job that's after a stopped or skipped one.
- Jobs reserve nothing, so other moves may come between steps. They survive crashes, and wait for a node that's down.

With jobs, the report names each move's step, counts the steps that were skipped, and says how each job ended. The trace shows when each step begins. [examples/call.yard](examples/call.yard) is a ship's call on three nodes, and this is from [its report](test/call.out):

    Jobs
    job      steps   outcome
    fore     3 of 3  done at 119 ms
    aft      2 of 2  done at 92 ms
    load     3 of 3  done at 317 ms
    deliver  1 of 3  stopped at #11
    tidy     0 of 1  skipped after deliver

## Deadlines
A plain move or a job's step may end with a deadline. That's a time on the scenario's clock, no earlier than the move's own time or its job's.

    at 20 move WOOL to Y1 by 500
    at 0 job load after unload
      move FIGS to BAY1 by 900

- A move whose turn comes after its deadline ends as `rejected: too late`, whatever held it up. The deadline itself is still in time, and a resubmitted move keeps it.
- A move's turn comes when both its stacks have reached it in the agreed order. They still have to hear from each other, so a move that was in time can be done after its deadline, and long after if a node crashes just then.
- Too late comes before every other verdict, stale included. The move is still predicted, agreed, listed and traced, and counts as rejected. It moves nothing, and is never tried again.
- A step that's too late stops its job. A skipped step stays skipped, whatever its deadline.

In [examples/cutoff.yard](examples/cutoff.yard), an outage costs a truck its slot, and a ship its last container ([the report](test/cutoff.out)).

## How it works
1. **Predict** (src/desk.stet and src/finder.stet). A request goes to the node that holds its destination. That node sends out a search, which asks where the container is, and takes the answer's stack as the move's prediction.
2. **Agree** (src/sequencer.stet). Each node logs its part of the next batch, and sends it to the others. The batch is all the parts, in node order.
3. **Execute** (src/partition.stet). Each stack serves its moves in the agreed order. The source sends its contents to the destination, which sends its height to the source. These values are the move's readings. Both stacks then apply the same rule (src/terminal.stet). If the source isn't as predicted, the request goes back to step 1.
4. **Replay** (src/node.stet). A crash leaves only the logs of requests and batches, and the stamps described below (src/disk.stet). The node runs its batches again from the first stacks, and asks its peers for the values that they had sent. It tells them that it's back, so that they don't go on waiting (src/notices.stet). A stack answers no search until its own replay is over, so only a request for one of its containers waits for that.

A job's step waits at its destination's node before it's predicted (src/waitlist.stet). That node asks nothing until it logs a move that the step is waiting for. It then asks both of the move's stacks for a receipt, which each sends once it has decided. That's no vote, since no stack waits for a receipt. The waiting steps are on the node's disk, and after a crash it asks for their receipts again.

When a stack first reaches a move that has a deadline, its node stamps the time on its disk. The stack sends that stamp with its contents or its height, and both stacks compare the later of the two with the deadline. So they agree with no extra message, and a replay gives the same verdict however late it runs.

A node asks again for what it lacks, in case a message was lost (src/questions.stet). A peer that can't answer yet promises to, and from then on it's the peer that repeats the answer until it has come (src/debts.stet). So a move that's far back in a queue sends nothing while it waits. A restart cancels a node's promises, and its peers ask again. The longer a node has been stuck, the longer it waits between retries (src/stuck.stet).

src/node.stet and its parts in src/node/ make a node from these pieces, and src/messages.stet lists all that nodes say to each other. src/cluster.stet holds the nodes and the messages in flight, and src/simulation.stet chooses what happens to them next.

## What's proved
`stet prove --thorough` checks the proofs, and `stet test --thorough --scripts` runs the tests.

These are proved of the nodes' own code, for any number of nodes and any order of deliveries, losses, repeats and crashes (src/cluster.stet and src/serial.stet).

These hold at every moment:
- The nodes have the same moves, in the same order and the same batches, though some may be behind. No crash takes back an agreed move.
- Any two nodes that have decided a move have the same verdict on it. Every decision, even in a replay, is the one that running the agreed moves one at a time gives.
- A move is only accepted if its container is on top, and it changes only the tops of stacks.
- A move is only rejected for a true reason: its container is under another or already there, its destination is full, or it's too late.
- No move is too late unless it has a deadline, and that has passed. A move that's too late moves nothing.
- Every agreed move has the container, the destination and the deadline of a request that was handed in.
- A request is only tried again after a stale move. So none is carried out twice, or tried again after it was rejected.
- In the agreed order, a step only comes after all the steps that it waits for have succeeded.
- When a node looks for a container, any prediction that it makes is that stack after all the moves that were in its log when it last started, or after more (`Finder.find`). That every answer to a search is made this way is only tested.

These hold once the nodes have settled, which means that they have the same batches and nothing left to do:
- The source's node and the destination's node have both decided every move.
- Every request that was handed in has exactly one outcome. It's only skipped if it waits for a step that didn't succeed.
- The outcomes and the stacks are those of running the agreed moves one at a time.
- No container has been lost or doubled, and no stack has grown past its limit. While a move is half done, its container can be in both stacks or neither.
- A move whose turn came after its deadline is too late, and no other is. This is proved of the times that its two stacks stamped, which never change. That they stamp it just as they reach it is only tested. Nothing promises that an accepted move is done by its deadline.

These are proved of the command (src/scenario.stet and src/main.stet). They're about the scenario as it was read. That it's read as you wrote it, with every move, `by` and `after`, is only tested.
- A scenario that's accepted starts each container in exactly one place, and each stack within its limit. Its moves and crashes name only things that exist, and no deadline is earlier than its move's time.
- Each container ends in exactly one place, and no stack is over its limit. The outcomes and stacks are those of running the agreed moves one at a time, with deadlines judged as above.
- In the agreed order, a step only comes after every earlier step of its job, and of the jobs that it's after, has succeeded. It's only skipped if one of those didn't succeed, and a plain request never is.

The proofs assume that:
- a node's disk survives a crash, with its requests, waiting steps, batches and stamps
- a crash never catches a node halfway through handling a message or a request
- the nodes share one clock
- no message is corrupted or forged

They don't show that a run ever ends, how long it takes or that it doesn't panic, and they don't cover the printing of the report.

## What's checked on every run
If one of these failed, the command would panic and print no report.
- The simulation hands the nodes each of the scenario's requests once, and no others. src/main.stet's claim of one outcome for each of the scenario's requests relies on this check.
- The clock that the nodes are given never goes back.
- The nodes have settled when nothing is left to happen.

## What's only tested
Tests check each of these, but none is proved.
- Every run settles, and doesn't panic.
- Every answer to a search has the newest contents that its stack has ever had, whatever crashes. A request's tries are numbered 1, 2, 3 and so on.
- The moves are soon done once every node is back, however long the outages were. Every promise of an answer is kept or cancelled.
- Unrelated moves and jobs overlap, and a waiting step holds up nobody else.
- A step begins just once, whatever crashes. It begins no sooner than its job's time, and only when both stacks have decided what it waits for. So without crashes, a job that has its stacks to itself never goes stale.
- A stack stamps a move just as it first reaches it, by the clock that the trace shows. src/report.tests works out each move's turn from the trace, and checks that deadlines which are met change nothing that's printed.
- A valid scenario is accepted and read as it was written, and any other is refused with the right message.
- The simulated clock and network behave as described. src/simulation.tests follows each message of generated runs, to check its delay, the counts and the waits between retries, and src/command/options.tests checks each option against what `--help` says.
- A message costs no more in a large run, such as one of 40,000 steps (test/scale.sh). A destination sends only its height.
- The messages grow no faster than a queue of moves does, even with losses, a power cut or a node that stays down.
- The printed report is right, including how it says that each job ended. src/report.tests checks the trace, the tables and the summary of generated runs against the scenario and each other. test/large.sh checks the outcomes and stacks of 50,000 requests against a serial run of its own, though of a move that's too late it only checks that its deadline had passed.
