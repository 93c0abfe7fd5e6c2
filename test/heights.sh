#!/bin/sh
# Runs the built program on the exhibition layout, with three tiers on every vehicle and a height on
# every object.
set -eu
here=$(dirname "$0")
. "$here/helpers.sh"

awk -f "$here/exhibition.awk" > flat.layout
awk -f "$here/heights.awk" flat.layout > heights.layout

# Prints how many milliseconds a layout takes, and expects it to bar something.
timed() {
  start=$(date +%s%N)
  save_report report "$1"
  echo $((($(date +%s%N) - start) / 1000000))
}

# It has to take under a second. Without --thorough, scripts get a build that's over ten times
# slower, so that one is held to five times what it takes without heights.
flat_ms=$(timed flat.layout)
ms=$(timed heights.layout)
[ "$ms" -lt 1000 ] || [ "$ms" -lt $((5 * flat_ms)) ] ||
  { echo "it took $ms ms, and $flat_ms ms without heights"; exit 1; }

[ "$(grep -c 'May use it: v0, ' report)" = 10 ]
[ "$(grep -c 'v59 is barred' report)" = 10 ]
grep -q '^  Or raise ' report
grep -q '^  Or lower ' report

# The report doesn't depend on how the work is shared out.
expect_exit 1 env STET_CORES=1 "$PROGRAM" heights.layout
cmp out report

# Making every shift takes away those objects' rows, and changes no other.
awk 'NR == FNR { if ($1 == "Or") by[$3] = $2 == "raise" ? $5 : -$5; next }
  $1 == "height" && $2 in by { $3 += by[$2]; $5 += by[$2] }
  { print }' report heights.layout > shifted.layout
save_report after shifted.layout

rows() { grep '^    ' "$1" | tr -s ' '; }
awk '$1 == "Or" { print " " $3 " gap " }' report > shifted
rows report | grep -vFf shifted > expected
rows after | cmp - expected
