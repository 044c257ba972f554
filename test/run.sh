#!/bin/sh
# Tests the output and exit codes of the built program, $PROGRAM. It runs in an empty folder.
set -eu

# Runs a command, saves what it prints in the files out and err, and checks its exit code.
expect_exit() {
  expected_code=$1
  shift
  code=0
  "$@" > out 2> err || code=$?
  if [ "$code" != "$expected_code" ]; then
    echo "$*: expected exit code $expected_code, but got $code: $(cat err)"
    exit 1
  fi
}

expect_text() {
  grep -qF -- "$2" "$1" || { echo "expected '$2' in $1, but got: $(cat "$1")"; exit 1; }
}

project=$(dirname "$0")/..
cc -Wall -Wextra -o act_out "$project/samples/act_out.c" "$project/legacy/scale_frame.c"
./act_out < "$project/samples/morning.txt" > morning.bin

expect_exit 1 "$PROGRAM" morning.bin
diff "$project/samples/morning.report" out

expect_exit 1 "$PROGRAM" < morning.bin
diff "$project/samples/morning.report" out

./act_out < "$project/samples/afternoon.txt" > afternoon.bin
expect_exit 0 "$PROGRAM" --rulings "$project/samples/afternoon.rulings" afternoon.bin
diff "$project/samples/afternoon.report" out

expect_exit 2 "$PROGRAM" missing
expect_text err 'no such file or folder'

expect_exit 0 "$PROGRAM" --help
expect_text out usage
expect_text out '--damp P'
