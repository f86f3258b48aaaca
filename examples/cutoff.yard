# A ship is loaded against its cut-off, while trucks keep their slots. Times are in milliseconds.
node ship
  stack BAY1 max 4
node yard
  stack Y1 max 3 holds TEA RICE WOOL
  stack Y2 max 3 holds SALT CORK
node gate
  stack LANE1 max 1
  stack LANE2 max 1

at 0 move CORK to LANE1 by 100

# The yard's outage costs this truck its slot.
at 150 crash yard for 200
at 160 move SALT to LANE2 by 300

# The loading is held up too, and its last step misses the cut-off.
at 200 job load
  move WOOL to BAY1 by 450
  move RICE to BAY1 by 450
  move TEA to BAY1 by 450
at 200 job tidy after load
  move SALT to Y1
