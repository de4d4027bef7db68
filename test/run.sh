#!/bin/sh
# Tests the output and exit codes of the built program, $PROGRAM. It runs in an empty folder.
set -eu

# Runs a command, saves what it prints in the files out and err, and checks its exit code.
expect_exit() {
  expected_code=$1
  shift
  code=0
  "$@" > out 2> err || code=$?
  if [ "$code" != "$expected_code" ]; then
    echo "$*: expected exit code $expected_code, but got $code: $(cat err)"
    exit 1
  fi
}

expect_text() {
  grep -qF -- "$2" "$1" || { echo "expected '$2' in $1, but got: $(cat "$1")"; exit 1; }
}

cat > scans.csv <<END
serial,date,time,event,distributor
K1,2026-01-05,08:00,ship,North
K1,2026-02-10,08:00,fill,
END

expect_exit 0 "$PROGRAM" trips scans.csv
expect_text out 'K1,North,2026-01-05,inferred,2026-01-05,2026-02-10,'

expect_exit 2 "$PROGRAM" trips missing
expect_text err 'no such file or folder'

if [ -c /dev/full ]; then
  expect_exit 3 sh -c '"$0" trips scans.csv > /dev/full' "$PROGRAM"
  expect_text err 'the output is incomplete'
fi

expect_exit 0 "$PROGRAM" --help
expect_text out usage
