# Kegs Out in the Trade

`kegs` reconciles a brewery's keg scans with its distributors' count-only statements. It rebuilds
each keg's trips, infers the returns that missed their scan, explains each difference, and settles
the deposit on each account. It only reads its two files, and works everything out afresh each time.

    stet build -o tmp/kegs
    tmp/kegs reconcile example/scans.csv example/statements.csv --deposit 30
    tmp/kegs trips example/scans.csv --keg K3

## The files
Both are UTF-8 CSV with a header. Rows and columns may be in any order, and other columns are
ignored. Dates are written as 2026-01-31, and times as 08:30 or 08:30:15.

- **[Scans](example/scans.csv):** `serial,date,time,event,distributor`. The event is `fill`, `ship`
  or `return`. The distributor is who got the keg or brought it back, and is blank for a fill. Give
  the whole history up to today, since a later scan is what clears a keg of being lost.
- **[Statements](example/statements.csv):** `distributor,from,to,received,returned,held`. A period
  includes both of its dates, and `held` is the count at its end.

## reconcile
| Option | Meaning | Default |
|-|-|-|
| `--deposit AMOUNT` | the deposit on one keg | required |
| `--as-of DATE` | the day of settlement | the end of the last statement |
| `--transit DAYS` | the longest journey to or from a distributor | 3 |
| `--lost-after DAYS` | how long a keg may go unseen | 180 |
| `--distributor NAME` | report only this account | all of them |

[The report](example/report.txt) starts with what each account owes: the deposits that it was
charged, less those released.

    Account  kegs out  kegs lost  deposit owed   statements
    North           0          1         30.00   reconciled
    South           1          1         60.00  UNEXPLAINED

Each account's statements, returns credited elsewhere, lost kegs and deposits follow. A difference
is the stated count less the brewery's, and is divided among its causes:

    2026-01-01 to 2026-03-31  stated  books  diff  timing  unscanned  long absent  elsewhere  unexplained
      received                     1      2    -1      -1          .            .          .            .
      returned                     1      0    +1       .          .            .         +1            .
      held                         0      2    -2      -1          .            .         -1            .

- **timing:** a keg was on the road as the period began or ended, or an inferred return's range of
  dates crosses that day.
- **unscanned:** a keg came back with no scan of its going out.
- **long absent:** a keg had been out for `--lost-after` days, and the distributor doesn't count it.
- **elsewhere:** a keg went out to one distributor and came back through another.

A statement has no serial numbers, so a cause is one that the scans allow, and not a certainty. What
is *unexplained* is beyond all of them together. The deposits come from the scans alone.

It exits with 1 if anything is unexplained, 2 for a bad file or option, and 3 if output was lost.

## trips
This lists the trips as CSV, for every keg or for one `--keg` or `--distributor`. The status is
`out`, `returned`, `inferred`, or `unmatched` for a return with no shipment.

    serial,distributor,shipped,status,back_earliest,back_latest,back_via
    K3,North,2026-01-05,inferred,2026-01-05,2026-04-15,

## What's proved, and what's tested
Proved, for any scans of a keg in any order:
- Each trip is over by the day that the next one starts, and each starts with a real shipment.
- A keg that's scanned after a shipment is back from that trip, and is never charged as lost on it.
- A return has an exact date only if it was scanned. Otherwise it keeps a range, from the shipment
  to a later scan.

Proved of the accounts:
- A trip is charged only to the account that it was shipped to. It releases its deposit once, when
  the keg is back. What's owed is what was charged less what was released.
- A difference equals its causes plus what's unexplained. Each cause stays within its range, and
  only what those ranges can't reach is unexplained.

Only tested: the books' counts for a period, each cause's range, reading the files (which includes
matching serials and names), and printing. Those tests include a simulated trade with missed scans,
in which truthful statements must leave nothing unexplained. Overflow is checked at run time.

A year of 2 million kegs, with 22.5 million scans, takes about 10 seconds and 1.4 GB.
