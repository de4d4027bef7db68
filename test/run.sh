#!/bin/sh
# Tests the output and exit codes of the built program, $PROGRAM. It runs in an empty folder.
set -eu

# Runs a command, saves what it prints in the files out and err, and checks its exit code.
expect_exit() {
  expected_code=$1
  shift
  code=0
  "$@" > out 2> err || code=$?
  if [ "$code" != "$expected_code" ]; then
    echo "$*: expected exit code $expected_code, but got $code: $(cat err)"
    exit 1
  fi
}

expect_text() {
  grep -qF -- "$2" "$1" || { echo "expected '$2' in $1, but got: $(cat "$1")"; exit 1; }
}

cat > scans.csv <<END
serial,date,time,event,distributor
K1,2026-01-05,08:00,ship,North
K1,2026-02-10,08:00,fill,
END

expect_exit 0 "$PROGRAM" trips scans.csv
expect_text out 'K1,North,2026-01-05,inferred,2026-01-05,2026-02-10,'

expect_exit 2 "$PROGRAM" trips missing
expect_text err 'no such file or folder'

if [ -c /dev/full ]; then
  expect_exit 3 sh -c '"$0" trips scans.csv > /dev/full' "$PROGRAM"
  expect_text err 'the output is incomplete'

  # A warning that can't be written changes neither the bill nor the exit code.
  printf '%s\n' from,distributor,deposit,lost_fee 2026-01-01,,30,90 > rates.csv
  printf '%s\n' distributor,date,kind,amount Nroth,2025-12-31,bill,30 > ledger.csv
  bill='"$0" bill scans.csv rates.csv ledger.csv --from 2026-01-01 --to 2026-01-31'
  expect_exit 0 sh -c "$bill > warned" "$PROGRAM"
  expect_text err 'old scans may be missing'
  expect_text err 'Nroth is in the ledger'
  expect_exit 0 sh -c "$bill 2> /dev/full" "$PROGRAM"
  cmp out warned
fi

expect_exit 0 "$PROGRAM" --help
expect_text out usage
