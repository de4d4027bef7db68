#!/bin/sh
# Reconciles three years of weekly statements, for 20 accounts and 5 million scans. Each run takes a
# few seconds, and would take minutes if every stretch went through the trips.
set -eu

awk 'BEGIN {
  split("31 28 31 30 31 30 31 31 30 31 30 31", days)
  for (year = 2025; year <= 2028; year++) for (month = 1; month <= 12; month++) {
    for (day = 1; day <= days[month]; day++) {
      date[count++] = sprintf("%d-%02d-%02d", year, month, day)
    }
  }

  # As each week ends, 540 kegs may be on their way to each account, or on their way home.
  print "serial,date,time,event,distributor" > "scans.csv"
  print "distributor,from,to,received,returned,held" > "truthful.csv"
  for (week = 0; week < 156; week++) {
    first = 7 * week
    for (keg = 0; keg < 20 * 540; keg++) {
      printf "K%d,%s,08:00,ship,D%d\n", keg, date[first + 5], keg % 20 > "scans.csv"
      printf "K%d,%s,08:00,return,D%d\n", keg, date[first + 9], keg % 20 > "scans.csv"
      printf "K%d,%s,08:00,fill,\n", keg, date[first + 10] > "scans.csv"
    }

    for (account = 0; account < 20; account++) {
      printf "D%d,%s,%s,", account, date[first], date[first + 6] > "truthful.csv"
      printf "540,%d,540\n", (week == 0 ? 0 : 540) > "truthful.csv"
    }
  }
}'

# Takes the statements, the exit code to expect, and each account's verdict and number of totals.
expect_verdicts() {
  code=0
  timeout 60 "$PROGRAM" reconcile scans.csv "$1" --deposit 30 > output || code=$?
  test "$code" = "$2" || { echo "$1: exit code $code, where 124 means too slow"; exit 1; }
  test "$(grep -c " $3\$" output)" = 20
  test "$(grep -c '^Statements added together$' output)" = $((20 * $4))
}

expect_verdicts truthful.csv 0 reconciled 1

# Timing can hide 540 kegs, so any 3 weeks have too many received, and any 2 too many returned. No
# keg is on its way out as the first week begins, so that one has too many received by itself.
awk -F, -v OFS=, 'NR > 1 { $4 += 200; $5 += 300 } { print }' truthful.csv > padded.csv
expect_verdicts padded.csv 1 UNEXPLAINED $((153 + 155 + 1))
