#!/bin/sh
# Tests the output and exit codes of the built program, $PROGRAM. It runs in an empty folder.
set -eu
example=$(dirname "$0")/../example

# Runs a command, saves what it prints in the files out and err, and checks its exit code.
expect_exit() {
  expected_code=$1
  shift
  code=0
  "$@" > out 2> err || code=$?
  if [ "$code" != "$expected_code" ]; then
    echo "$*: expected exit code $expected_code, but got $code: $(cat err)"
    exit 1
  fi
}

expect_text() {
  grep -qF -- "$2" "$1" || { echo "expected '$2' in $1, but got: $(cat "$1")"; exit 1; }
}

expect_exit 2 "$PROGRAM" check missing
expect_text err 'no such file or folder'

expect_exit 0 "$PROGRAM" --help
expect_text out usage

mkdir registry
cp "$example/rules.json" registry/
expect_exit 0 "$PROGRAM" allocate registry "$example/numbers.csv"
expect_exit 0 "$PROGRAM" run registry "$example/tuesday.jsonl" --until 2026-12-01T18:00:00+01:00
expect_exit 0 "$PROGRAM" run registry "$example/wednesday.jsonl"
expect_text registry/transfers/2026-12-02.csv 'green/1,+49301000003,red,green,completed'
expect_text registry/missed/red.csv 'green/1,answer'
expect_exit 0 "$PROGRAM" lookup registry +49301000001
expect_text out blue
