# A double-track oval in OO gauge, with a branch. Lengths are in millimetres.
gap 2

vehicle van      length  80 width 32 pivots  40
vehicle tank     length 135 width 35 pivots  62 overhang 45
vehicle suburban length 235 width 36 pivots 160
vehicle mk3      length 303 width 36 pivots 213

loop inner
  0 -438
  1500 -438
  1500 438 via 1938 0
  0 438
  0 -438 via -438 0

loop outer
  0 -492
  1500 -492
  1500 492 via 1992 0
  0 492
  0 -492 via -492 0

route branch
  200 -492
  600 -492
  1000 -572 via 804 -512
  1400 -738

# The branch leaves the outer loop at a turnout, so only one of them has a train at a time.
exclusive outer branch

edge platform
  400 -415
  1500 -415
  1707.5 -359.4 via 1607.4 -400.9

post mast -524 0 radius 1.5

points rocks
  1876 380
  1890 371
  1884 392
