#!/bin/sh
# Runs the built program on an exhibition-sized layout: 40 vehicles on 8 loops of over 20 m each,
# with 1,000 masts, 8 platforms and a scan of a million points.
set -eu
here=$(dirname "$0")
. "$here/helpers.sh"

awk 'BEGIN {
  print "gap 2"
  for (v = 0; v < 40; v++) {
    size = 70 + 6 * v
    print "vehicle v" v, "length", size, "width", 32 + v % 5, "pivots", size * 0.7
  }

  # Four double tracks. The two loops of each are 45 mm apart.
  for (n = 0; n < 8; n++) {
    r = 600 + 200 * int(n / 2) + 45 * (n % 2)
    print "loop r" n
    print 0, -r
    print 8000, -r
    print 8000, r, "via", 8000 + r, 0
    print 0, r
    print 0, -r, "via", -r, 0

    side = n % 2 ? r + 22 : r - 22
    print "edge platform" n
    print 4000, -side
    print 8000, -side
    print 8000 + side, 0, "via", 8000 + side * 0.6, -side * 0.8

    side = n % 2 ? r + 29 : r - 29
    for (m = 0; m < 125; m++) {
      printf "post mast%d-%d %.3f %.3f radius 1\n", n, m, -side * sin(m / 40), side * cos(m / 40)
    }
  }

  # A rough rock face, no nearer than 1,268 mm to the centre of the curves.
  print "points cutting"
  srand(1)
  for (p = 0; p < 1000000; p++) {
    angle = rand() * 1.5
    r = 1268 + rand() * 30
    printf "%.3f %.3f\n", 8000 + r * sin(angle), r * cos(angle)
  }
}' > large.layout

save_report report large.layout

# The smallest vehicle clears everything on the outermost loop, and the largest doesn't.
[ "$(grep -c '^Route' report)" = 8 ]
sed -n '/^Route r7/,/^$/p' report > outermost
grep -q 'May use it: v0, ' outermost
sed -n '/v39 is barred/,$p' outermost | grep -q ' cutting '

# No obstacle is listed twice for one vehicle and route.
awk '/^Route/ { route = $2 } / is barred/ { vehicle = $1 }
  /^    / { sub(/^ *(strikes|too close|marginal) */, ""); sub(/ *gap .*/, ""); print route, vehicle, $0 }' \
  report | sort > spots
[ -s spots ]
[ -z "$(uniq -d spots)" ]

# The report doesn't depend on how the work is shared out.
expect_exit 1 env STET_CORES=1 "$PROGRAM" large.layout
cmp out report
