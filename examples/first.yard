# Times are in milliseconds, and a stack's containers are listed from the bottom to the top.
node ship
  stack BAY max 3 holds TEA RICE WOOL
node yard
  stack Y1 max 2

at 0 move WOOL to Y1
at 5 move RICE to Y1
at 100 move TEA to Y1
