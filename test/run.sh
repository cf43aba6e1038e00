#!/bin/sh
# Tests the output and exit codes of the built program, $PROGRAM. It runs in an empty folder.
set -eu

# Runs a command, saves what it prints in the files out and err, and checks its exit code.
expect_exit() {
  expected_code=$1
  shift
  code=0
  "$@" > out 2> err || code=$?
  if [ "$code" != "$expected_code" ]; then
    echo "$*: expected exit code $expected_code, but got $code: $(cat err)"
    exit 1
  fi
}

expect_text() {
  grep -qF -- "$2" "$1" || { echo "expected '$2' in $1, but got: $(cat "$1")"; exit 1; }
}

printf '503 - 127 = 476\n800 - 253 = 647\n' > page
expect_exit 0 "$PROGRAM" diagnose page
expect_text out forgets-borrow-across-zero
mv out from-file
expect_exit 0 "$PROGRAM" diagnose < page
diff from-file out

expect_exit 0 "$PROGRAM" work 503 - 127 --fault forgets-borrow-across-zero
expect_text out "it's 476"

expect_exit 2 "$PROGRAM" work '1 / 0'
expect_text err 'divided by zero'

expect_exit 0 "$PROGRAM" --help
expect_text out usage
