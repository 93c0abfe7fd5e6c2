#!/bin/sh
# With a very wide gap, vehicles on an oval are nearest corner to corner. A fine step has to take
# seconds there at most, and not many minutes.
set -eu

cat > oval.layout <<END
gap 1000
vehicle van length 80 width 32 pivots 40
vehicle mk3 length 303 width 36 pivots 213
loop oval
  0 -438
  1500 -438
  1500 438 via 1938 0
  0 438
  0 -438 via -438 0
END

code=0
timeout 60 "$PROGRAM" oval.layout --step 0.01 > report || code=$?
[ "$code" = 1 ] || { echo "expected exit code 1, but got $code"; exit 1; }
[ "$(grep -c 'too close .* on oval' report)" = 4 ]
