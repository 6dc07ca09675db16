#!/bin/sh
# Tests the output and exit codes of the built program, $PROGRAM. It runs in an empty folder.
set -eu

# Runs a command, saves what it prints in the files out and err, and checks its exit code.
expect_exit() {
  expected_code=$1
  shift
  code=0
  "$@" > out 2> err || code=$?
  if [ "$code" != "$expected_code" ]; then
    echo "$*: expected exit code $expected_code, but got $code: $(cat err)"
    exit 1
  fi
}

expect_text() {
  grep -qF -- "$2" "$1" || { echo "expected '$2' in $1, but got: $(cat "$1")"; exit 1; }
}

cat > log.csv <<'END'
url,fetched,status,fingerprint,modified,parent
http://a.org/,2026-03-01T10:00:00Z,200,home1,,
http://a.org/logo.png,2026-03-04T10:00:00Z,200,logo1,2026-01-01T00:00:00Z,http://a.org/
END

expect_exit 0 "$PROGRAM" spells log.csv
expect_text out 'from 2026-01-01T00:00:00Z to 2026-03-04T10:00:00Z'

expect_exit 0 "$PROGRAM" judge --brief - < log.csv
expect_text out 'consistent  2026-03-01T10:00:00Z  http://a.org/'

expect_exit 2 "$PROGRAM" spells missing
expect_text err 'no such file or folder'

expect_exit 0 "$PROGRAM" --help
expect_text out usage

if [ -w /dev/full ]; then
  expect_exit 3 sh -c '"$PROGRAM" judge log.csv > /dev/full'
  expect_text err 'the output is incomplete'
fi
