#!/bin/sh
# Tests the output and exit codes of the built program, $PROGRAM. It runs in an empty folder.
set -eu

# Runs a command, saves what it prints in the files out and err, and checks its exit code.
expect_exit() {
  expected_code=$1
  shift
  code=0
  "$@" > out 2> err || code=$?
  if [ "$code" != "$expected_code" ]; then
    echo "$*: expected exit code $expected_code, but got $code: $(cat err)"
    exit 1
  fi
}

expect_text() {
  grep -qF -- "$2" "$1" || { echo "expected '$2' in $1, but got: $(cat "$1")"; exit 1; }
}

expect_exit 0 "$PROGRAM" convert 'תֵּל אָבִיב'
expect_text out 'squares: ת ל א ב י ב'
expect_text out 'lengths: (2,4)'

expect_exit 2 "$PROGRAM" convert abc
expect_text err 'U+0061'

expect_exit 0 "$PROGRAM" --help
expect_text out usage

# This goes through the real Python helper.
samples=$(dirname "$0")/../samples
cp "$samples/house.txt" "$samples/puzzle.txt" .
expect_exit 1 "$PROGRAM" --house house.txt check puzzle.txt
diff "$samples/report.txt" out

expect_exit 2 "$PROGRAM" check missing
expect_text err 'no such file or folder'

cp "$samples/sound.txt" .
expect_exit 0 "$PROGRAM" grid sound.txt
expect_text out '1 _ _ 2'
