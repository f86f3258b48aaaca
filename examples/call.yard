# A ship's call, planned as jobs. Times are in milliseconds.
node ship
  stack BAY1 max 4 holds TEA RICE WOOL
  stack BAY2 max 4 holds TIN OAK
node yard
  stack Y1 max 3
  stack Y2 max 3
  stack Y3 max 3 holds CORK JUTE
node gate
  stack LANE1 max 1 holds FIGS
  stack LANE2 max 1

# Two cranes discharge from the top down. They have no stack in common, so they overlap.
at 0 job fore
  move WOOL to Y1
  move RICE to Y1
  move TEA to Y1
at 0 job aft
  move OAK to Y2
  move TIN to Y2

# A truck drops off an export meanwhile.
at 30 move FIGS to Y3

at 0 job load after fore aft
  move FIGS to BAY1
  move JUTE to BAY1
  move CORK to BAY2

# The ship's node crashes during the loading, which goes on once it's back.
at 200 crash ship for 80

# A lane only has room for one, so this job stops at RICE, and the next is skipped.
at 500 job deliver after fore
  move TEA to LANE2
  move RICE to LANE2
  move WOOL to LANE1
at 500 job tidy after deliver
  move TIN to Y1
