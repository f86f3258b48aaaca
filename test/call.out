Moves, in the agreed order
 #  batch  try  step       move              predicted       done at  outcome
 1      1    1  fore.1     WOOL BAY1 -> Y1   TEA RICE WOOL     33 ms  accepted
 2      2    1  aft.1      OAK BAY2 -> Y2    TIN OAK           50 ms  accepted
 3      3    1  -          FIGS LANE1 -> Y3  FIGS              55 ms  accepted
 4      4    1  fore.2     RICE BAY1 -> Y1   TEA RICE          78 ms  accepted
 5      5    1  aft.2      TIN BAY2 -> Y2    TIN               92 ms  accepted
 6      6    1  fore.3     TEA BAY1 -> Y1    TEA              119 ms  accepted
 7      7    1  load.1     FIGS Y3 -> BAY1   CORK JUTE FIGS   166 ms  accepted
 8      8    1  load.2     JUTE Y3 -> BAY1   CORK JUTE        296 ms  accepted
 9      9    1  load.3     CORK Y3 -> BAY2   CORK             317 ms  accepted
10     10    1  deliver.1  TEA Y1 -> LANE2   WOOL RICE TEA    547 ms  accepted
11     11    1  deliver.2  RICE Y1 -> LANE2  WOOL RICE        582 ms  rejected: no room

Jobs
job      steps   outcome
fore     3 of 3  done at 119 ms
aft      2 of 2  done at 92 ms
load     3 of 3  done at 317 ms
deliver  1 of 3  stopped at #11
tidy     0 of 1  skipped after deliver

Final stacks
node  stack  bottom to top
ship  BAY1   FIGS JUTE
ship  BAY2   CORK
yard  Y1     WOOL RICE
yard  Y2     OAK TIN
yard  Y3     -
gate  LANE1  -
gate  LANE2  TEA

Requests: 10 accepted, 1 rejected, 2 skipped
Jobs: 3 done, 1 stopped, 1 skipped
Moves: 11 agreed, 0 stale, 0 overtook an earlier one
Messages: 244 sent, 5 lost, 0 repeated
Crashes: 1
