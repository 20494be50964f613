#!/bin/sh
# Tests the output and exit codes of the built program, $PROGRAM. It runs in an empty folder.
set -eu

# Runs a command, saves what it prints in the files out and err, and checks its exit code.
expect_exit() {
  expected_code=$1
  shift
  code=0
  "$@" > out 2> err || code=$?
  if [ "$code" != "$expected_code" ]; then
    echo "$*: expected exit code $expected_code, but got $code: $(cat err)"
    exit 1
  fi
}

expect_text() {
  grep -qF -- "$2" "$1" || { echo "expected '$2' in $1, but got: $(cat "$1")"; exit 1; }
}

printf 'points 4\n2 3 4 1\n4 3 2 1\n' > square
printf '3 4 1 2\n2 1 3 4\n' > targets

expect_exit 0 "$PROGRAM" count square
echo 8 | diff - out

expect_exit 0 "$PROGRAM" test square - < targets
printf 'reachable\nunreachable\n' | diff - out

echo '1 2 2 4' > repeats
expect_exit 1 "$PROGRAM" test square repeats
expect_text err 'repeats:1: point 2 is repeated'

expect_exit 2 "$PROGRAM" count missing
expect_text err 'no such file or folder'

expect_exit 0 "$PROGRAM" --help
expect_text out usage

# Every write to /dev/full fails, as on a full disk. certify reads the large file twice.
"$PROGRAM" certify square targets > certificate
yes '3 4 1 2' | head -n 100000 > large
to_full_disk() { "$PROGRAM" "$@" > /dev/full; }
if [ -c /dev/full ]; then
  for command in 'count square' 'check certificate' 'test square targets' 'test square large' \
      'certify square targets' 'certify square large' 'words square large' \
      'certify square large --words'; do
    expect_exit 3 to_full_disk $command
    expect_text err 'permproof: the output is incomplete'
  done
fi

# Here the output is lost partway, at a limit on the file's size, while all the cores are at work.
to_small_file() { (trap '' XFSZ; ulimit -f 600; exec "$PROGRAM" "$@"); }
from_pipe() { cat large | "$@"; }
for command in 'to_small_file test square large' 'to_small_file certify square large' \
    'from_pipe to_small_file certify square -' 'to_small_file certify square large --words'; do
  expect_exit 3 $command
  expect_text err 'permproof: the output is incomplete'
  expect_text out reachable
done
