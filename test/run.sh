#!/bin/sh
# Tests the output and exit codes of the built program, $PROGRAM. It runs in an empty folder.
set -eu

# Runs a command, saves what it prints in the files out and err, and checks its exit code.
expect_exit() {
  expected_code=$1
  shift
  code=0
  "$@" > out 2> err || code=$?
  if [ "$code" != "$expected_code" ]; then
    echo "$*: expected exit code $expected_code, but got $code: $(cat err)"
    exit 1
  fi
}

expect_text() {
  grep -qF -- "$2" "$1" || { echo "expected '$2' in $1, but got: $(cat "$1")"; exit 1; }
}

mkdir -p tree/a
echo hello > tree/a/x
expect_exit 0 "$PROGRAM" tree
expect_text out '{"path":"a/x","kind":"file"'

# The top may be a link.
ln -s tree current
expect_exit 0 "$PROGRAM" current
expect_text out '{"path":"a/x","kind":"file"'

expect_exit 2 "$PROGRAM" missing
expect_text err 'no such file or folder'

expect_exit 0 "$PROGRAM" --help
expect_text out usage

code=0
"$PROGRAM" tree > /dev/full 2> err || code=$?
[ "$code" = 3 ] || { echo "a full disk: expected exit code 3, but got $code"; exit 1; }
expect_text err 'the output is incomplete'
