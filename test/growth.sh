#!/bin/sh
# Reconciles files that are large in one way only. Each takes a second or two, and would take many
# minutes if the work grew with the square of that size.
set -eu

scans_header=serial,date,time,event,distributor
echo distributor,from,to,received,returned,held > statements.csv

# Reconciles the scans on standard input, and checks how many lines of the output match a pattern.
expect_lines() {
  { echo $scans_header; cat; } > scans.csv
  timeout 30 "$PROGRAM" reconcile scans.csv statements.csv --deposit 1 --as-of 2026-12-31 > output \
    || { echo "$1: exit code $?, where 124 means too slow"; exit 1; }
  found=$(grep -cE "$3" output || true)
  test "$found" = "$2" || { echo "$1: expected $2 lines like '$3', but got $found"; exit 1; }
}

awk 'BEGIN {
  for (n = 0; n < 100000; n++) {
    printf "K%d,2026-01-05,08:00,ship,D%d\nK%d,2026-02-05,08:00,return,D%d\n", n, n, n, n + 1
  }
}' | expect_lines "many accounts, each returning another's keg" 100000 '^  D[0-9]+ +1 +0$'

awk 'BEGIN {
  for (n = 0; n < 100000; n++) {
    printf "K%d,2026-01-05,08:00,ship,D%d\nK%d,2026-02-05,08:00,return,Hub\n", n, n, n
  }
}' | expect_lines "one account that returns everyone's kegs" 100000 '^  D[0-9]+ +0 +1$'

awk 'BEGIN { for (n = 0; n < 300000; n++) printf "K%d,2026-01-05,08:00,ship,North\n", n }' \
  | expect_lines "one account with many lost kegs" 300000 '^  K[0-9]+ +2026-01-05 +360$'

awk 'BEGIN {
  for (year = 2025; year > 25; year--) for (month = 12; month > 0; month--) {
    for (day = 28; day > 0; day--) printf "K1,%04d-%02d-%02d,08:00,ship,North\n", year, month, day
  }
}' | expect_lines "one keg with many scans, newest first" 1 '^  charged +672,000 '

# That keg's account gets a rate and a payment for each of its trips.
awk -F, 'BEGIN { print "from,distributor,deposit,lost_fee" } NR > 1 { print $2 ",North,1,5" }' \
  scans.csv > rates.csv
awk -F, 'BEGIN { print "distributor,date,kind,amount" } NR > 1 { print "North," $2 ",payment,1" }' \
  scans.csv > ledger.csv
timeout 30 "$PROGRAM" bill scans.csv rates.csv ledger.csv --from 0001-01-01 --to 2025-12-28 > bills
grep -qx 'North,672000,672000.00,671999,671999.00,0,0.00,0.00,1.00,0.00,672000.00,-671999.00' bills

awk 'BEGIN {
  print "K1,2026-12-01,08:00,ship,North"
  for (n = 0; n < 300000; n++) print "K1,2026-11-01,08:00,lost,\nK1,2026-12-02,08:00,lost,"
}' | expect_lines "one keg with many reports, in and out" 1 '^  K1 +2026-12-01 +30$' 2> warnings
test "$(grep -c "K1 wasn't out" warnings)" = 300000

# Each of many names is only in the ledger, with two bills that are older than the scans.
awk 'BEGIN {
  print "distributor,date,kind,amount"
  for (n = 0; n < 200000; n++) printf "D%d,2025-01-31,bill,1\n", n % 100000
}' > ledger.csv
timeout 30 "$PROGRAM" bill scans.csv rates.csv ledger.csv --from 2026-12-01 --to 2026-12-01 \
  > bills 2> warnings
test "$(grep -c 'is in the ledger' warnings) $(grep -c 'old scans' warnings)" = "100000 1"
