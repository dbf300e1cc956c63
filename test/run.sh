#!/bin/sh
# Tests the output and exit codes of the built program, $PROGRAM. It runs in an empty folder.
set -eu

# Runs a command, saves what it prints in the files out and err, and checks its exit code.
expect_exit() {
  expected_code=$1
  shift
  code=0
  "$@" > out 2> err || code=$?
  if [ "$code" != "$expected_code" ]; then
    echo "$*: expected exit code $expected_code, but got $code: $(cat err)"
    exit 1
  fi
}

expect_text() {
  grep -qF -- "$2" "$1" || { echo "expected '$2' in $1, but got: $(cat "$1")"; exit 1; }
}

printf 'no rings here' > dump
expect_exit 1 "$PROGRAM" scan dump
expect_text out '13 bytes scanned: 0 rings'

expect_exit 0 "$PROGRAM" generate clean --damage undamaged --damage restart --seed 1
expect_exit 0 "$PROGRAM" scan clean
mv out from_file
cat clean | "$PROGRAM" scan - | diff from_file -

expect_exit 0 "$PROGRAM" generate tied --damage tie --seed 1
expect_exit 1 "$PROGRAM" scan tied
expect_text out AMBIGUOUS

expect_exit 2 "$PROGRAM" generate tied

expect_exit 2 "$PROGRAM" scan missing
expect_text err 'no such file or folder'

expect_exit 0 "$PROGRAM" --help
expect_text out usage
