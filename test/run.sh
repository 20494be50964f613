#!/bin/sh
# Tests the output and exit codes of the built program, $PROGRAM. It runs in an empty folder.
set -eu

# Runs a command, saves what it prints in the files out and err, and checks its exit code.
expect_exit() {
  expected_code=$1
  shift
  code=0
  "$@" > out 2> err || code=$?
  if [ "$code" != "$expected_code" ]; then
    echo "$*: expected exit code $expected_code, but got $code: $(cat err)"
    exit 1
  fi
}

expect_text() {
  grep -qF -- "$2" "$1" || { echo "expected '$2' in $1, but got: $(cat "$1")"; exit 1; }
}

printf 'points 4\n2 3 4 1\n4 3 2 1\n' > square
printf '3 4 1 2\n2 1 3 4\n' > targets

expect_exit 0 "$PROGRAM" count square
echo 8 | diff - out

expect_exit 0 "$PROGRAM" test square - < targets
printf 'reachable\nunreachable\n' | diff - out

echo '1 2 2 4' > repeats
expect_exit 1 "$PROGRAM" test square repeats
expect_text err 'repeats:1: point 2 is repeated'

expect_exit 2 "$PROGRAM" count missing
expect_text err 'no such file or folder'

expect_exit 0 "$PROGRAM" --help
expect_text out usage
