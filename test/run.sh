#!/bin/sh
# Tests the output and exit codes of the built program, $PROGRAM.
set -eu

# Runs a command, saves what it prints in the files out and err, and checks its exit code.
expect_exit() {
  expected_code=$1
  shift
  code=0
  "$@" > out 2> err || code=$?
  if [ "$code" != "$expected_code" ]; then
    echo "$*: expected exit code $expected_code, but got $code: $(cat err)"
    exit 1
  fi
}

expect_text() {
  grep -qF -- "$2" "$1" || { echo "expected '$2' in $1, but got: $(cat "$1")"; exit 1; }
}

example=$(cd "$(dirname "$0")/../example" && pwd)
mkdir -p "$DATA"
cd "$DATA"

expect_exit 0 "$PROGRAM" "$example/plan.json" "$example/readings.csv" --month 2027-01 \
  --credits "$example/credits.json"
diff "$example/invoice.txt" out

expect_exit 1 "$PROGRAM" "$example/plan.json" "$example/readings.csv" --month 2027-02
expect_text err "isn't in the month"

expect_exit 2 "$PROGRAM" missing - --month 2027-01
expect_text err 'no such file or folder'

if [ -w /dev/full ]; then
  expect_exit 3 sh -c '"$@" > /dev/full' sh "$PROGRAM" "$example/plan.json" \
    "$example/readings.csv" --month 2027-01
  expect_text err 'the output is incomplete'
fi

expect_exit 0 "$PROGRAM" --help
expect_text out usage
