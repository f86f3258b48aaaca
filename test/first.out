Moves, in the agreed order
#  batch  try  move            predicted      done at  outcome
1      1    1  WOOL BAY -> Y1  TEA RICE WOOL    34 ms  accepted
2      2    1  RICE BAY -> Y1  TEA RICE WOOL    40 ms  stale, resubmitted
3      3    2  RICE BAY -> Y1  TEA RICE         69 ms  accepted
4      4    1  TEA BAY -> Y1   TEA             132 ms  rejected: no room

Final stacks
node  stack  bottom to top
ship  BAY    TEA
yard  Y1     WOOL RICE

Requests: 2 accepted, 1 rejected
Moves: 4 agreed, 1 stale, 0 overtook an earlier one
Messages: 36 sent, 0 lost, 0 repeated
Crashes: 0
