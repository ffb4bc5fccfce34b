#!/bin/sh
# Tests the output and exit codes of the built program, $PROGRAM. It runs in an empty folder.
set -eu

# Runs a command, saves what it prints in the files out and err, and checks its exit code.
expect_exit() {
  expected_code=$1
  shift
  code=0
  "$@" > out 2> err || code=$?
  if [ "$code" != "$expected_code" ]; then
    echo "$*: expected exit code $expected_code, but got $code: $(cat err)"
    exit 1
  fi
}

expect_text() {
  grep -qF -- "$2" "$1" || { echo "expected '$2' in $1, but got: $(cat "$1")"; exit 1; }
}

printf 'formula: y = a * b\na: 1 to 10\nb: 2 to 5\n' > in
expect_exit 0 "$PROGRAM" in -o card.svg
expect_exit 0 "$PROGRAM" < in
cmp card.svg out
expect_text out 'Tolerance'

expect_exit 2 "$PROGRAM" in -o in
expect_text in 'formula'
expect_exit 2 "$PROGRAM" -o in < in
expect_text in 'formula:'

# A pipe has a name, but it isn't that of the file that fills it.
cp in kept
cat in | expect_exit 2 "$PROGRAM" /dev/stdin -o in
expect_text err 'description'
cmp in kept
cat in | expect_exit 2 "$PROGRAM" /dev/fd/3 -o in 3<&0 < /dev/null
cmp in kept

expect_exit 2 "$PROGRAM" missing
expect_text err 'no such file or folder'

expect_exit 0 "$PROGRAM" --help
expect_text out usage
