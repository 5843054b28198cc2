#!/bin/sh
# Tests the output and exit codes of the built program, $PROGRAM. It runs in an empty folder.
set -eu

# Runs a command, saves what it prints in the files out and err, and checks its exit code.
expect_exit() {
  expected_code=$1
  shift
  code=0
  "$@" > out 2> err || code=$?
  if [ "$code" != "$expected_code" ]; then
    echo "$*: expected exit code $expected_code, but got $code: $(cat err)"
    exit 1
  fi
}

expect_text() {
  grep -qF -- "$2" "$1" || { echo "expected '$2' in $1, but got: $(cat "$1")"; exit 1; }
}

printf 'atoms C C C C\nbonds 1-2-3-4-1\n' > cyclobutadiene
expect_exit 0 "$PROGRAM" cyclobutadiene
expect_text out 'α + 0.000β  ─↑──  ─↑──'

expect_exit 1 "$PROGRAM" --charge 5 < cyclobutadiene
expect_text err 'a charge from -4 to 4'

expect_exit 2 "$PROGRAM" missing
expect_text err 'no such file or folder'

expect_exit 0 "$PROGRAM" --help
expect_text out usage

printf 'atoms C C C C C C\nbonds 1-2-3-4-5 2-6\ncharge 1\n' > hopping
expect_exit 3 "$PROGRAM" hopping
expect_text out 'no sites are ranked'

# An answer that couldn't be written isn't a success.
if [ -w /dev/full ]; then
  expect_exit 2 sh -c '"$PROGRAM" cyclobutadiene > /dev/full'
  expect_text err 'the output is incomplete'
fi
