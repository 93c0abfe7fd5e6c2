#!/bin/sh
# Runs the built program on a club's whole exhibition layout, at the default step and a fine one.
set -eu

awk -f "$(dirname "$0")/exhibition.awk" > exhibition.layout

for step in 0.25 0.1; do
  code=0
  "$PROGRAM" exhibition.layout --step $step > report || code=$?
  [ "$code" = 1 ]
  [ "$(grep -c 'May use it: v0, ' report)" = 10 ]
  [ "$(grep -c 'v59 is barred' report)" = 10 ]

  # How many spots there are beside platforms, masts, scans and trains.
  for kind in ' platform' ' mast' ' scan' ' on r'; do grep '^    ' report | grep -c "$kind"; done
done > counts

[ "$(xargs < counts)" = "474 221 42 1070 443 200 41 972" ]

# A file, a redirection and a pipe are each read in their own way.
"$PROGRAM" - --step 0.1 < exhibition.layout | cmp - report
cat exhibition.layout | "$PROGRAM" - --step 0.1 | cmp - report

# A mistake that's far into the file has the right line number.
sed '765432s/$/ 1/' exhibition.layout > broken.layout
"$PROGRAM" broken.layout 2>&1 | grep -q 'line 765432: expected a point'
