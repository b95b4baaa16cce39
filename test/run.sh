#!/bin/sh
# Tests the output and exit codes of the built program, $PROGRAM. It runs in an empty folder.
set -eu

# Runs a command, saves what it prints in the files out and err, and checks its exit code.
expect_exit() {
  expected_code=$1
  shift
  code=0
  "$@" > out 2> err || code=$?
  if [ "$code" != "$expected_code" ]; then
    echo "$*: expected exit code $expected_code, but got $code: $(cat err)"
    exit 1
  fi
}

expect_text() {
  grep -qF -- "$2" "$1" || { echo "expected '$2' in $1, but got: $(cat "$1")"; exit 1; }
}

printf 'buttons a\nlayer base\na = enter\n' > profile
printf '0 down a\n30 up a\n' > presses
expect_exit 0 "$PROGRAM" profile < presses
expect_text out '30  up enter'
expect_text out 'No key remains pressed.'

expect_exit 4 "$PROGRAM" --poll 31 profile presses
expect_text out '  enter down for 30 ms at 0'

expect_exit 1 "$PROGRAM" profile profile
expect_text err 'profile:1: expected a whole number'

expect_exit 2 "$PROGRAM" missing presses
expect_text err 'no such file or folder'

# Output that couldn't be written isn't passed off as a whole replay.
if [ -c /dev/full ]; then
  expect_exit 3 sh -c '"$PROGRAM" profile presses > /dev/full'
  expect_text err 'the output is incomplete'
  expect_exit 3 sh -c '"$PROGRAM" --poll 31 profile presses > /dev/full'
fi

expect_exit 0 "$PROGRAM" --help
expect_text out usage
