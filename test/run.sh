#!/bin/sh
# Tests how the built program, $PROGRAM, starts and ends. It runs in an empty folder.
set -eu

# Runs a command, saves what it prints in the files out and err, and checks its exit code.
expect_exit() {
  expected_code=$1
  shift
  code=0
  "$@" < /dev/null > out 2> err || code=$?
  if [ "$code" != "$expected_code" ]; then
    echo "$*: expected exit code $expected_code, but got $code: $(cat err)"
    exit 1
  fi
}

expect_text() {
  grep -qF -- "$2" "$1" || { echo "expected '$2' in $1, but got: $(cat "$1")"; exit 1; }
}

expect_exit 0 "$PROGRAM" --help
expect_text out usage

echo '[{"name": "Acme", "cap_cents": 100, "offers": [{}]}]' > sponsors.json
unset PAYMENTS_URL
expect_exit 2 "$PROGRAM" run sponsors.json appeal
expect_text err PAYMENTS_URL

export PAYMENTS_URL="$URL" PAYMENTS_TOKEN=placeholder
export MESSAGES_URL="$URL" MESSAGES_TOKEN=placeholder
expect_exit 0 "$PROGRAM" run sponsors.json appeal
expect_text out '"cap_cents":100,"certain_cents":0,"pending_cents":0'

# A report that's lost to a full disk has the exit code for output that failed.
if [ -w /dev/full ]; then
  expect_exit 3 sh -c '"$PROGRAM" report appeal > /dev/full'
fi
