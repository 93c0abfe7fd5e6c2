#!/bin/sh
# Runs the built program on a club's whole exhibition layout, at the default step and a fine one.
set -eu
here=$(dirname "$0")
. "$here/helpers.sh"

awk -f "$here/exhibition.awk" > exhibition.layout

for step in 0.25 0.1; do
  save_report report exhibition.layout --step $step
  [ "$(grep -c 'May use it: v0, ' report)" = 10 ]
  [ "$(grep -c 'v59 is barred' report)" = 10 ]

  # How many spots there are beside platforms, masts, scans and trains.
  for kind in ' platform' ' mast' ' scan' ' on r'; do grep '^    ' report | grep -c "$kind"; done
done > counts

[ "$(xargs < counts)" = "474 221 42 1070 443 200 41 972" ]

# A file, a redirection and a pipe are each read in their own way.
save_report redirected - --step 0.1 < exhibition.layout
cmp redirected report
cat exhibition.layout | save_report piped - --step 0.1
cmp piped report

# A mistake that's far into the file has the right line number.
sed '765432s/$/ 1/' exhibition.layout > broken.layout
expect_exit 2 "$PROGRAM" broken.layout
expect_text err 'line 765432: expected a point'
