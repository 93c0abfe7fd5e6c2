#!/bin/sh
# With a very wide gap, vehicles on an oval are nearest corner to corner. A fine step has to take
# seconds there at most, and not many minutes.
set -eu
here=$(dirname "$0")
. "$here/helpers.sh"

cat > oval.layout <<END
gap 1000
vehicle van length 80 width 32 pivots 40
vehicle mk3 length 303 width 36 pivots 213
loop oval
  0 -438
  1500 -438
  1500 438 via 1938 0
  0 438
  0 -438 via -438 0
END

expect_exit 1 timeout 60 "$PROGRAM" oval.layout --step 0.01
[ "$(grep -c 'too close .* on oval' out)" = 4 ]
