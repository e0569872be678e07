#!/bin/sh
# Tests the output and exit codes of the built program, $PROGRAM. It runs in an empty folder.
set -eu

# Runs a command, saves what it prints in the files out and err, and checks its exit code.
expect_exit() {
  expected_code=$1
  shift
  code=0
  "$@" > out 2> err || code=$?
  if [ "$code" != "$expected_code" ]; then
    echo "$*: expected exit code $expected_code, but got $code: $(cat err)"
    exit 1
  fi
}

expect_text() {
  grep -qF -- "$2" "$1" || { echo "expected '$2' in $1, but got: $(cat "$1")"; exit 1; }
}

printf 'Ash - Birch - Cedar - Ash\n' > triangle
expect_exit 0 "$PROGRAM" check triangle
expect_text out 'If the cutter moves first, the cutter wins.'
expect_text out 'If the securer moves first, the securer wins.'

expect_exit 2 "$PROGRAM" check missing
expect_text err 'no such file or folder'

expect_exit 0 "$PROGRAM" --help
expect_text out usage

# The example in README.md.
maps=$(dirname "$0")/../maps
expect_exit 0 "$PROGRAM" plan "$maps/river.txt" "$maps/river-routes.txt"
expect_text out 'Build 2 routes, at a cost of 4300.'

# A doubled link is warned of even if the plan can't be written.
printf 'Ash - Birch: 5\n' > routes
expect_exit 2 sh -c '"$PROGRAM" plan triangle routes > /dev/full'
expect_text err 'village: Ash - Birch already has a link'
