#!/bin/sh
# Tests the exit codes of the built program, $PROGRAM. It runs in an empty folder.
set -eu

# Runs the program, saves what it prints in the files out and err, and checks its exit code.
expect_exit() {
  expected_code=$1
  shift
  code=0
  "$PROGRAM" "$@" > out 2> err || code=$?
  if [ "$code" != "$expected_code" ]; then
    echo "$*: expected exit code $expected_code, but got $code: $(cat err)"
    exit 1
  fi
}

expect_text() {
  grep -qF -- "$2" "$1" || { echo "expected '$2' in $1, but got: $(cat "$1")"; exit 1; }
}

expect_exit 0 "y'' + 4y = sin(2t)" "y(0) = 0" "y'(0) = 0"
expect_text out 'Y(s) = 2/(s^2 + 4)^2'

expect_exit 1 "y''' + y' + y = 1" "y(0) = 0, y'(0) = 0, y''(0) = 0"
expect_text err "can't split s^3 + s + 1"

expect_exit 2 "y' = y^2" "y(0) = 1"
expect_text err "the unknown can't have a power"

expect_exit 2
expect_exit 0 --help
expect_text out usage
