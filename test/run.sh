#!/bin/sh
# Tests the output and exit codes of the built program, $PROGRAM. It runs in an empty folder.
set -eu

# Runs a command, saves what it prints in the files out and err, and checks its exit code.
expect_exit() {
  expected_code=$1
  shift
  code=0
  "$@" > out 2> err || code=$?
  if [ "$code" != "$expected_code" ]; then
    echo "$*: expected exit code $expected_code, but got $code: $(cat err)"
    exit 1
  fi
}

expect_text() {
  grep -qF -- "$2" "$1" || { echo "expected '$2' in $1, but got: $(cat "$1")"; exit 1; }
}

printf 'light 10 -4,-4 4,4\nblocker 5 0,0 50,50\nfloor 1x1 -1,-1 1,1\n' > scene
expect_exit 0 "$PROGRAM" fractions scene
echo '0 0 0,0 partial 3/4' | diff - out

expect_exit 2 "$PROGRAM" fractions missing
expect_text err 'no such file or folder'

# A listing that was lost mustn't pass for a whole one.
if [ -w /dev/full ]; then
  printf 'P2 1 1 4 0' > render
  expect_exit 3 sh -c '"$PROGRAM" check scene render > /dev/full'
  expect_text err 'the output is incomplete'
fi

expect_exit 0 "$PROGRAM" --help
expect_text out usage
