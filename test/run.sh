#!/bin/sh
# Tests the output and exit codes of the built program, $PROGRAM. It runs in an empty folder.
set -eu

# Runs a command, saves what it prints in the files out and err, and checks its exit code.
expect_exit() {
  expected_code=$1
  shift
  code=0
  "$@" > out 2> err || code=$?
  if [ "$code" != "$expected_code" ]; then
    echo "$*: expected exit code $expected_code, but got $code: $(cat err)"
    exit 1
  fi
}

expect_text() {
  grep -qF -- "$2" "$1" || { echo "expected '$2' in $1, but got: $(cat "$1")"; exit 1; }
}

printf 'date,volume,issue,page\n1900-01-01,1,1,1\n1900-01-02,1,2,1\n1900-01-04,1,4,1\n' > in
expect_exit 0 "$PROGRAM" in
expect_text out '1 issue lost: vol. 1 no. 3'

expect_exit 2 "$PROGRAM" missing
expect_text err 'no such file or folder'

expect_exit 0 "$PROGRAM" --help
expect_text out usage
expect_text out --sunday

# The longer example that README.md names has one of each main finding.
example="$(dirname "$0")/../examples/courier.csv"
expect_exit 0 "$PROGRAM" --all "$example"
for heading in Gaps 'Missing pages' 'Doubtful dates' 'Numbering slips' 'Misprinted numbers' 'Skipped dates'; do
  expect_text out "$heading (1)"
done
