gap 2
vehicle van length 80 width 32 pivots 40
vehicle mk3 length 303 width 36 pivots 213

loop ring
  -440 0
  440 0 via 0 -440
  -440 0 via 0 440

post mast 412 0 radius 1.5
post signal 0 -406 radius 1.5
