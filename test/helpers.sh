# What the scripts here share. Each runs in an empty folder, with the built program in $PROGRAM.

# Runs a command, saves what it prints in the files out and err, and checks its exit code.
expect_exit() {
  expected_code=$1
  shift
  code=0
  "$@" > out 2> err || code=$?
  if [ "$code" != "$expected_code" ]; then
    echo "$*: expected exit code $expected_code, but got $code: $(cat err)" >&2
    exit 1
  fi
}

expect_text() {
  grep -qF -- "$2" "$1" || { echo "expected '$2' in $1, but got: $(cat "$1")" >&2; exit 1; }
}

# Runs the program on a layout that bars something, and saves the report in the first argument.
save_report() {
  report_file=$1
  shift
  expect_exit 1 "$PROGRAM" "$@"
  mv out "$report_file"
}
