# An oval in OO gauge, with a road bridge and a flyover. Lengths and heights are in millimetres.
gap 2

vehicle van length 80 width 32 pivots 40
tier van body to 40 width 32
tier van roof to 46 width 20

vehicle mk3 length 303 width 36 pivots 213
tier mk3 frame to 16.4 width 20
tier mk3 body  to 44   width 36
tier mk3 roof  to 51   width 30

loop oval
  0 -438
  1500 -438
  1500 438 via 1938 0
  0 438
  0 -438 via -438 0

# It's still climbing as it crosses both of the oval's straights.
route flyover
  1100 -900
  1100 900
level flyover 64 to 75

# The flyover's deck is scenery, which trains pass both under and over. Its top is given as the gap
# below the lowest rails, or it would bar the trains that it carries.
edge deck
  1070 -500
  1130 -500
  1130 500
  1070 500
  1070 -500
height deck 56 to 62

# The road bridge is too low for the mk3.
edge bridge
  400 -520
  480 -520
  480 -360
  400 -360
  400 -520
height bridge 50 to 65

# The mk3's body swings over this ground signal, and its frame misses it.
post signal -410 0 radius 1.5
height signal 0 to 14.4
