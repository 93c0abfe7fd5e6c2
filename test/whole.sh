#!/bin/sh
# Runs the built program with --whole on the exhibition layout with heights, and does as it says.
set -eu
here=$(dirname "$0")
. "$here/helpers.sh"

awk -f "$here/exhibition.awk" > flat.layout
awk -f "$here/heights.awk" flat.layout > heights.layout

save_report tenths heights.layout
save_report whole heights.layout --whole

# Nothing above the suggestions changes, and below them only a place has a decimal point.
sed '/^Suggestions/q' tenths > above
sed '/^Suggestions/q' whole | cmp - above
sed '1,/^Suggestions/d' whole > suggestions
[ -z "$(sed 's/ at ([^)]*)//' suggestions | grep '[0-9]\.[0-9]\|-0')" ]

# Checks that the objects that are named in the first column of a file have no rows in a layout.
expect_clear() {
  [ -s "$1" ]
  save_report after "$2"
  [ -z "$(awk 'NR == FNR { named[$1]; next }
    /^    / { for (i = 2; i <= NF; i++) if ($i in named) print }' "$1" after)" ]
}

sed -nE 's/^  (Move|Cut back) ([^ .]*).*by adding \((.*), (.*)\).*/\2 \3 \4/p' suggestions > moves
awk -v CONVFMT=%.3f -v OFMT=%.3f 'NR == FNR { x[$1] = $2; y[$1] = $3; next }
  /^[a-z]/ { name = $1 ~ /^(post|edge|points)$/ && $2 in x ? $2 : "" }
  name && $1 == "post" { $3 += x[name]; $4 += y[name] }
  name && /^[-0-9]/ { $1 += x[name]; $2 += y[name]; if (NF == 5) { $4 += x[name]; $5 += y[name] } }
  { print }' moves heights.layout > moved.layout
expect_clear moves moved.layout

awk '$1 == "Or" { print $3, ($2 == "raise" ? $5 : -$5) }' suggestions > shifts
awk 'NR == FNR { by[$1] = $2; next }
  $1 == "height" && $2 in by { $3 += by[$2]; $5 += by[$2] }
  { print }' shifts heights.layout > shifted.layout
expect_clear shifts shifted.layout
