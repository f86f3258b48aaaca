# A ship is unloaded while two trucks call at the gate. Times are in milliseconds.
node ship
  stack BAY1 max 4 holds TEA RICE WOOL
  stack BAY2 max 4 holds TIN OAK
  stack BAY3 max 4
node yard
  stack Y1 max 3 holds SALT
  stack Y2 max 3
  stack Y3 max 2 holds CORK JUTE
node gate
  stack LANE1 max 1 holds FIGS
  stack LANE2 max 1

# These have no stack in common, so they can overlap.
at 0 move WOOL to Y1
at 0 move FIGS to Y2
at 0 move OAK to BAY3

# RICE is seen with WOOL still on it, so its prediction goes stale.
at 8 move RICE to Y2

# CORK is under JUTE, and Y3 is full.
at 100 move CORK to LANE2
at 100 move TIN to Y3

# The yard forgets its stacks, and has to replay its log before this move can run.
at 200 crash yard for 80
at 220 move JUTE to LANE2
