Moves, in the agreed order
#  batch  try  move              predicted      done at  outcome
1      1    1  OAK BAY2 -> BAY3  TIN OAK          10 ms  accepted
2      2    1  WOOL BAY1 -> Y1   TEA RICE WOOL    37 ms  accepted
3      2    1  FIGS LANE1 -> Y2  FIGS             35 ms  accepted
4      3    1  RICE BAY1 -> Y2   TEA RICE WOOL    49 ms  stale, resubmitted
5      4    2  RICE BAY1 -> Y2   TEA RICE         75 ms  accepted
6      5    1  TIN BAY2 -> Y3    TIN             128 ms  rejected: no room
7      5    1  CORK Y3 -> LANE2  CORK JUTE       137 ms  rejected: buried
8      6    1  JUTE Y3 -> LANE2  CORK JUTE       322 ms  accepted

Final stacks
node  stack  bottom to top
ship  BAY1   TEA
ship  BAY2   TIN
ship  BAY3   OAK
yard  Y1     SALT WOOL
yard  Y2     FIGS RICE
yard  Y3     CORK
gate  LANE1  -
gate  LANE2  JUTE

Requests: 5 accepted, 2 rejected
Moves: 8 agreed, 1 stale, 1 overtook an earlier one
Messages: 134 sent, 3 lost, 0 repeated
Crashes: 1
