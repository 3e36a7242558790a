#!/bin/sh
# Tests the output and exit codes of the built program, $PROGRAM. It runs in an empty folder.
set -e

# Runs a command, saves what it prints in the files out and err, and checks its exit code.
expect_exit() {
  expected_code=$1
  shift
  code=0
  "$@" > out 2> err || code=$?
  if [ "$code" != "$expected_code" ]; then
    echo "$*: expected exit code $expected_code, but got $code: $(cat err)"
    exit 1
  fi
}

expect_text() {
  grep -qF -- "$2" "$1" || { echo "expected '$2' in $1, but got: $(cat "$1")"; exit 1; }
}

add() { expect_exit 0 "$PROGRAM" yard.txt add "$@"; }

add 2026-03-01 factor birch 50cm loose 0.4
add 2026-03-01 drying birch 50cm 6 months
add 2026-03-01 buy L1 birch 20 solid
add 2026-03-01 split L1 8 solid into B1 50cm stacked
expect_exit 1 "$PROGRAM" yard.txt add move B1 all stacked into 21 loose
expect_text err 'that would create wood'

expect_exit 3 "$PROGRAM" yard.txt stock --in loose
expect_text err 'B1 has no stacked factor'

add 2026-03-01 factor birch 50cm stacked 0.7
expect_exit 0 "$PROGRAM" yard.txt stock --in loose
expect_text out 'all         20.000  20.000'

expect_exit 3 "$PROGRAM" yard.txt stock --in bag40
expect_text err 'B1 has no bag40 factor'

expect_exit 2 "$PROGRAM" missing stock
expect_text err 'no such file or folder'

expect_exit 0 "$PROGRAM" --help
expect_text out usage
