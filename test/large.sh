#!/bin/sh
# Reconciles and bills a year of a large fleet with 500 distributors, whose answer is known.
# KEGS sets the size of the fleet, as a multiple of 10,000.
set -e
kegs=${KEGS:-100000}

# Each keg goes out once a quarter. Of each distributor's kegs, one in twenty misses its return
# scans, one in twenty comes back through the next distributor, and one in twenty never comes back.
awk -v kegs="$kegs" 'BEGIN {
  print "serial,date,time,event,distributor"
  for (month = 1; month <= 10; month += 3) {
    for (keg = 0; keg < kegs; keg++) {
      kind = int(keg / 500) % 20
      if (kind == 2 && month > 1) continue
      printf "K%08d,2026-%02d-05,08:00,ship,D%d\n", keg, month, keg % 500
      if (kind == 2) continue
      via = (keg + (kind == 1)) % 500
      if (kind != 0) printf "K%08d,2026-%02d-15,14:00,return,D%d\n", keg, month + 1, via
      printf "K%08d,2026-%02d-20,06:00,fill,\n", keg, month + 2
    }
  }
}' > scans.csv

awk -v kegs="$kegs" 'BEGIN {
  print "distributor,from,to,received,returned,held"
  split("31 28 31 30 31 30 31 31 30 31 30 31", days)
  share = kegs / 500
  moving = share - share / 20
  for (account = 0; account < 500; account++) {
    held = 0
    for (month = 1; month <= 12; month++) {
      received = month == 1 ? share : month % 3 == 1 ? moving : 0
      returned = month % 3 == 2 ? moving : 0
      held += received - returned
      printf "D%d,2026-%02d-01,2026-%02d-%d,", account, month, month, days[month]
      printf "%d,%d,%d\n", received, returned, held
    }
  }
}' > statements.csv

"$PROGRAM" reconcile scans.csv statements.csv --deposit 30 > output
lost=$((kegs / 10000))
test "$(tr -d , < output | grep -cE "^D[0-9]+ +0 +$lost +$((lost * 30))\.00 +reconciled$")" = 500

"$PROGRAM" trips scans.csv > trips.csv
test "$(grep -c ',inferred,' trips.csv)" = $((kegs / 20 * 4))

# The kegs that never come back went out in January, at the old rate, and are lost in July.
printf '%s\n' from,distributor,deposit,lost_fee 2026-01-01,,30,90 2026-04-01,,35,100 > rates.csv
echo distributor,date,kind,amount > ledger.csv
"$PROGRAM" reconcile scans.csv statements.csv --rates rates.csv > output_at_rates
test "$(tr -d , < output_at_rates | grep -cE "^D[0-9]+ +0 +$lost +$((lost * 30))\.00 ")" = 500

bill() { "$PROGRAM" bill scans.csv rates.csv ledger.csv --from 2026-07-01 --to 2026-12-20 "$@"; }
trips=$((lost * 19 * 2))
moved="$trips,$((trips * 35)).00"
total="$((lost * 120)).00"
row="$moved,$moved,$lost,$((lost * 90)).00,$((lost * 30)).00,$total,0.00,0.00,$total"
bill > bills.csv
test "$(grep -c ",$row\$" bills.csv)" = 500

bill --detail > detail.csv
test "$(awk -F, 'NR > 1 { sum += $6 } END { printf "%d %d", NR - 1, sum }' detail.csv)" \
  = "$((500 * (2 * trips + lost + 1))) $((500 * lost * 120))"

# Each of those kegs is reported twice in June, which moves its fee into the correction.
awk -v kegs="$kegs" 'BEGIN {
  for (keg = 0; keg < kegs; keg++) {
    if (int(keg / 500) % 20 != 2) continue
    printf "K%08d,2026-06-30,09:00,lost,\nK%08d,2026-06-01,09:00,lost,\n", keg, keg
  }
}' >> scans.csv
bill > bills.csv
test "$(grep -c ",$moved,$moved,0,0.00,$total,$total,0.00,0.00,$total\$" bills.csv)" = 500
"$PROGRAM" trips scans.csv | cmp - trips.csv
