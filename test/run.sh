#!/bin/sh
# Tests the output and exit codes of the built program, $PROGRAM. It runs in an empty folder.
set -eu

# Runs a command, saves what it prints in the files out and err, and checks its exit code.
expect_exit() {
  expected_code=$1
  shift
  code=0
  "$@" > out 2> err || code=$?
  if [ "$code" != "$expected_code" ]; then
    echo "$*: expected exit code $expected_code, but got $code: $(cat err)"
    exit 1
  fi
}

expect_text() {
  grep -qF -- "$2" "$1" || { echo "expected '$2' in $1, but got: $(cat "$1")"; exit 1; }
}

printf 'shape a\nring 0 0, 5 0, 0 5, 0 0\n' > in
expect_exit 0 "$PROGRAM" in
expect_text out 'a (line 1): sound'

# A link to the input is the input.
ln -s in soft
ln in hard
expect_exit 2 "$PROGRAM" in --repaired soft
expect_exit 2 "$PROGRAM" in --areas hard
expect_exit 2 "$PROGRAM" in --faults soft
expect_text in 'ring 0 0, 5 0, 0 5, 0 0'

cat in | expect_exit 0 "$PROGRAM" /dev/stdin --areas areas.csv
expect_text areas.csv 'a,1,12.5,25'

printf 'shape \377\n' > latin
expect_exit 2 "$PROGRAM" latin

expect_exit 2 "$PROGRAM" missing
expect_text err 'no such file or folder'

expect_exit 0 "$PROGRAM" --help
expect_text out usage
