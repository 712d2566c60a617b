#!/bin/sh
# Tests the output and exit codes of the built program, $PROGRAM. It runs in an empty folder.
set -eu

# Runs a command, saves what it prints in the files out and err, and checks its exit code.
expect_exit() {
  expected_code=$1
  shift
  code=0
  "$@" > out 2> err || code=$?
  if [ "$code" != "$expected_code" ]; then
    echo "$*: expected exit code $expected_code, but got $code: $(cat err)"
    exit 1
  fi
}

expect_text() {
  grep -qF -- "$2" "$1" || { echo "expected '$2' in $1, but got: $(cat "$1")"; exit 1; }
}

printf '8 100\n24 50\n' > in
expect_exit 0 "$PROGRAM" in
expect_text out '2 classes'

expect_exit 2 "$PROGRAM" missing
expect_text err 'no such file or folder'

# Output that's lost, here to a full disk, isn't a success.
if [ -w /dev/full ]; then
  expect_exit 3 sh -c '"$PROGRAM" in --format c > /dev/full'
  expect_text err 'the output is incomplete'

  # That's for standard output alone. Lines that are lost from standard error change nothing.
  printf '24 100\n99\n' > stray
  for options in '--trim 1' '--trim 1 --require 1K' '--trim 1 --max-size 50'; do
    "$PROGRAM" stray $options > expected 2> err
    expect_text err --trim
    expect_exit 0 sh -c '"$PROGRAM" stray "$@" 2> /dev/full' sh $options
    cmp expected out
  done
  expect_exit 2 sh -c '"$PROGRAM" stray --trim 101 2> /dev/full'
fi

expect_exit 0 "$PROGRAM" --help
expect_text out usage
