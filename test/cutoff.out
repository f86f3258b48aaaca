Moves, in the agreed order
#  batch  try  step    move              predicted      done at  outcome
1      1    1  -       CORK Y2 -> LANE1  SALT CORK        34 ms  accepted
2      2    1  -       SALT Y2 -> LANE2  SALT            383 ms  rejected: too late
3      3    1  load.1  WOOL Y1 -> BAY1   TEA RICE WOOL   403 ms  accepted
4      4    1  load.2  RICE Y1 -> BAY1   TEA RICE        442 ms  accepted
5      5    1  load.3  TEA Y1 -> BAY1    TEA             477 ms  rejected: too late

Jobs
job   steps   outcome
load  2 of 3  stopped at #5
tidy  0 of 1  skipped after load

Final stacks
node  stack  bottom to top
ship  BAY1   WOOL RICE
yard  Y1     TEA
yard  Y2     SALT
gate  LANE1  CORK
gate  LANE2  -

Requests: 3 accepted, 2 rejected, 1 skipped
Jobs: 0 done, 1 stopped, 1 skipped
Moves: 5 agreed, 0 stale, 0 overtook an earlier one
Messages: 128 sent, 17 lost, 0 repeated
Crashes: 1
