#!/bin/sh
# Tests the output and exit codes of the built program.
set -eu
here=$(dirname "$0")
. "$here/helpers.sh"

printf 'gap 2\nvehicle van length 80 width 30 pivots 40\nroute siding\n0 0\n500 0\n' > in
expect_exit 0 "$PROGRAM" in
expect_text out 'May use it: van'

echo 'post mast 250 14 radius 1' >> in
expect_exit 1 "$PROGRAM" - < in
expect_text out 'strikes  mast  gap  -2.00'

expect_exit 2 "$PROGRAM" missing
expect_text err 'no such file or folder'

expect_exit 0 "$PROGRAM" --help
expect_text out usage

if [ -w /dev/full ]; then
  expect_exit 3 sh -c '"$PROGRAM" in > /dev/full'
  expect_text err 'the report is incomplete'
fi
