# Kegs Out in the Trade

A brewery scans its kegs by serial number, but its distributors only say how many they received,
returned and still hold. `kegs` checks those statements against the scans, explains each difference
that it can, and works out the deposits and fees that each distributor owes. It only reads your
files, and works everything out afresh each time.

## Reconciling and billing a month
You keep four CSV files: the [scans](example/scans.csv), the distributors'
[statements](example/statements.csv), your [rates](example/rates.csv), and a
[ledger](example/ledger.csv) of bills and payments. These steps use the ones in `example/`. Build
the program first:

    stet build -o tmp/kegs

**1. Bring the files up to date.** Wait three days after the month ends, so that the kegs on the
road have arrived. Then add the new scans, statements and payments, and keep all of the old rows.

**2. Reconcile the statements.**

    tmp/kegs reconcile example/scans.csv example/statements.csv --deposit 30

[The reconciliation](example/reconciliation.txt) has a summary of the accounts near its top:

    Account  kegs out  kegs lost  deposit owed   statements
    North           0          1         30.00   reconciled
    South           1          1         60.00  UNEXPLAINED

This run exits with 1, because South has a difference that nothing explains. South says that it
received two kegs from April to September, but only one, shipped on March 31, could have reached it:

    2026-04-01 to 2026-09-30  stated  books  diff  timing  unscanned  long absent  elsewhere  unexplained
      received                     2      0    +2      +1          .            .          .           +1

**3. Bill the month.** The example's ledger has bills up to March, so April is next.

    tmp/kegs bill example/scans.csv example/rates.csv example/ledger.csv \
      --from 2026-04-01 --to 2026-04-30

North has paid its last bill, and is credited 30.00 for a keg that came back. South still owes
55.50.

    distributor,shipped,charged,back,released,lost,fees,correction,bill,brought_forward,paid,due
    North,0,0.00,1,30.00,0,0.00,0.00,-30.00,60.00,60.00,-30.00
    South,0,0.00,0,0.00,0,0.00,0.00,0.00,55.50,0.00,55.50

**4. Enter each bill in the ledger,** dated the month's last day, as in `North,2026-04-30,bill,-30`.
A bill that you don't enter is charged again next month.

## How the scans are read
A *trip* begins when a keg is shipped, and ends at its next scan. If that isn't a return scan, the
return is *inferred*: it happened on some day between the two, and counts on the last of them. Two
shipments or two returns in a row are a *repeat* if they're on one day or less than 12 hours apart.
The last shipment stands, and the first return, whoever they name.

Each trip is charged a deposit, which is released to the same account when the keg is back, whoever
brings it. A keg that's never scanned again is *lost* after 180 days, or the number that you give to
`--lost-after`. It forfeits its deposit, and a bill adds a fee.

When a distributor says that a keg was destroyed or stolen, add a *report* to the scans file, such
as `K1,2026-02-10,09:00,lost,`. The keg is then lost from its first report, if that's sooner. A
report is typed at a desk, so it doesn't count as a scan. If the keg is ever scanned again, it
wasn't lost, and the next bill takes back the fee.

## The files
Each file is UTF-8 CSV with a header. Rows and columns may be in any order, and other columns are
ignored. Write dates as 2026-01-31, times as 08:30 or 08:30:15, and amounts with at most two
decimals. Case doesn't matter in serials, names, events or kinds. One bad row refuses the run.

- **The scans** have the columns `serial,date,time,event,distributor`. The event is `fill`, `ship`,
  `return` or `lost`. The distributor is whoever got the keg or brought it back, and is ignored for
  a fill or a loss. If a keg's rows have the same date and time, they have to be oldest first, and
  you get a warning.
- **The statements** have `distributor,from,to,received,returned,held`. A period includes both of
  its dates, and `held` is the count at its end.
- **The rates** have `from,distributor,deposit,lost_fee`, where a blank distributor means everyone.
  A trip takes its own account's latest row that had started by the day of shipment, or failing
  that, the latest such row for everyone. It keeps both amounts for good.
- **The ledger** has `distributor,date,kind,amount`. The kind is `bill` or `payment`, and an amount
  may be negative. Enter any other debt, such as an opening balance, as a negative payment, since
  the next correction would credit back a bill that isn't for the scanned trips.

## reconcile
| Option | Meaning | Default |
|-|-|-|
| `--deposit AMOUNT` | the deposit on every keg | one of these two is required |
| `--rates FILE` | count each trip at its own deposit, with no fees | |
| `--as-of DATE` | the day of settlement | the end of the last statement |
| `--transit DAYS` | the longest journey to or from a distributor | 3 |
| `--lost-after DAYS` | how long a keg may go unseen | 180 |
| `--distributor NAME` | print only this account | all of them |

The deposit owed is the deposits charged less those released, on the scans alone. It leaves out fees
and payments. After the summary come each account's statements, returns credited elsewhere, lost
kegs and deposits. A difference is the stated count less the brewery's, and is divided among these
causes:

- **timing:** a keg was on the road as the period began or ended, or an inferred return's range of
  dates crosses that day.
- **unscanned:** a keg came back with no scan of its going out.
- **long absent:** a keg had been out for `--lost-after` days or had been reported lost, and the
  distributor doesn't count it.
- **elsewhere:** a keg went out to one distributor and came back through another.

A statement has no serial numbers, so a cause is one that the scans allow, and not a certainty. What
is *unexplained* is beyond all of them together. Where several fit, they're blamed in the order
above. But once an account's statement *falls short*, by holding fewer kegs than its own counts
leave it with, long absence is blamed first.

Every *stretch* of consecutive statements is also added up and compared, which catches a keg that's
counted in two periods or in neither.

The command exits with 1 if anything is unexplained. Every command exits with 2 for a bad file or
option, 3 if output was lost, and 141 for a closed pipe.

## bill
This command bills the days from `--from` to `--to`, including both, and takes `--lost-after` and
`--distributor` as `reconcile` does. It prints a row of CSV for each account in the scans or the
ledger, and exits with 0 whatever is due.

| Columns | Meaning |
|-|-|
| `shipped,charged` | trips shipped in the period, and their deposits |
| `back,released` | trips whose deposits are released in the period, and those deposits |
| `lost,fees` | trips that become lost in the period, and their fees |
| `correction` | charged less released plus fees, for all days before `--from`, on today's scans and rates, less the ledger's bills dated before `--from` |
| `bill` | charged less released, plus fees and correction |
| `brought_forward` | the ledger's bills less its payments, dated before `--from` |
| `paid` | payments dated in the period |
| `due` | brought forward plus bill, less paid |

The correction makes up for late scans, late reports and changed rates. Bills dated `--to` or later
are ignored, as are payments after it, so you can run a period again. `--detail` prints instead the
entries that add up to each bill, as it does here for six months:

    tmp/kegs bill example/scans.csv example/rates.csv example/ledger.csv \
      --from 2026-04-01 --to 2026-09-30 --detail

It lists them by account, date and serial:

    distributor,date,serial,entry,shipped,amount
    North,2026-04-15,K3,release,2026-01-05,-30.00
    North,2026-07-04,K4,fee,2026-01-05,90.00
    South,2026-09-27,K1,fee,2026-03-31,80.00

The run is refused if an account that's to be printed has a trip with no rate, a ledger bill dated
in the period but before `--to`, or amounts too large to add up. You get a warning on standard error
if the scans end before `--to`, a bill is older than every scan, or a name in the ledger is on no
shipment or return. Act on the last two, since missing scans credit back old bills, and a bill
under a mistyped name is charged again.

## trips
This command lists the trips as CSV, for every keg or for one `--keg` or `--distributor`.

    tmp/kegs trips example/scans.csv --keg K3

The status is `out`, `returned`, `inferred`, or `unmatched` for a return with no shipment.

    serial,distributor,shipped,status,back_earliest,back_latest,back_via
    K3,North,2026-01-05,inferred,2026-01-05,2026-04-15,

## Limits
- The brewery's own missed scan can leave an honest account UNEXPLAINED by a few kegs, with no
  warning. That often clears when those kegs are next scanned.
- "Reconciled" doesn't mean that a statement's three counts agree with one another.
- A long-absent keg counts as timing once a later scan infers its return, even after a statement
  falls short.
- A `lost` row goes to the trip that the keg is on at its date, whoever it names. So a late one can
  bill the next account.
- A spreadsheet may drop a serial's leading zeros or round it, which splits one keg in two or joins
  several. If it writes a time as `8:00`, or leaves a row of `,,,,`, the run is refused.
- A ledger row that's pasted twice counts twice.
- If an option is given twice, only the last counts. `--deposit 1.500` is read as 1.50.
- Don't use ditto marks (`"`), which join rows together. A file is refused if one cell has both a
  line break and enough commas for a row, so keep a note with many commas on one line. But commas
  are counted cell by cell, so two rows that each end `,",","` are read as one, and the second is
  lost without a warning.

A year of 2 million kegs, with 22.5 million scans, takes 10 to 20 seconds and 1.5 GB to reconcile or
bill, and half as long again with `--detail`. The time to reconcile also grows with an account's
trips multiplied by its statements, and with the square of its statements.

[NOTES.md](NOTES.md) has the finer rules.

## What's proved, and what's only tested
These are proved of one keg, whatever the order of its rows:
- Scans and reports are taken by date and time, and ties in the order that they're given.
- Each shipment has exactly one trip, unless the next scan repeats it. There are no other trips,
  and each is over by the day that the next one starts.
- The very next scan ends the trip. A return scan gives it an exact date and a carrier, and any
  other scan gives it a range from the shipment to that scan. With no next scan, the keg is still
  out.
- A keg that's scanned after a shipment is never charged as lost on that trip, even if it was
  reported.
- A deposit is released exactly when the scan that ends its trip was made by the day of settlement.
- Each return with no shipment is listed once, in its place among the trips, unless it's a repeat.
- A trip takes the first report between its shipment and the next scan, and no other. Each report
  that falls in no trip is set aside for a warning.

These are proved of the accounts:
- A keg that's never seen again is lost from its `--lost-after` day, or from its trip's first report
  if that's sooner.
- A trip takes its rate as "The files" says, however it ends.
- A trip is charged once, only to the account that it was shipped to, and releases exactly that
  deposit, at most once. What's owed is what was charged less what was released.
- The kegs that are listed as lost are exactly those that are charged as lost.
- A keg that's returned through another distributor by the day of settlement is counted once on
  each of the two accounts.

These are proved of a bill, taking the account's earlier bills to be those in the ledger:
- Each figure is what the table of columns says. A keg that's seen again bears no fee on that trip.
- A trip's earlier bills and this one never add up to more than one deposit and one fee.
- The earlier bills and this one add up to one bill for all the days, on the latest scans and rates,
  however the days were split and however late the scans came.
- What's due is the settlement's deposit owed, plus all fees, less all payments up to `--to`.
- Adding bills dated `--to` or later, or payments after it, changes no figure.
- The detail's amounts and the correction add up to the bill.
- The bill is refused if a trip that was shipped by `--to` has no rate, or a ledger bill is dated in
  the period but before `--to`. Otherwise it's refused only for amounts too large to add up.

These are proved of the statements:
- The brewery's three counts, and each cause's range, are those that [ranges.stet](src/ranges.stet)
  defines. A difference equals its causes plus what's unexplained. Each cause stays within its
  range, and exactly what those ranges can't reach is unexplained.
- Each statement that ends by the settlement is compared, and so is the total of each whole run of
  them with no gap. An account is UNEXPLAINED exactly when one of them, or any stretch, has a count
  beyond its ranges. That's also exactly when one of its tables has something unexplained.
- Adding statements never clears an account, even if that makes the settlement later.
- An account is called "reconciled" only if nothing is unexplained, and every day from its first
  statement to the settlement has a statement.
- Truthful statements leave nothing unexplained, singly or in any stretch. `held` may be a running
  balance with nothing written off, or a stocktake that may leave out long-absent and reported kegs.
  [The proof](src/fairness.stet) supposes that the scans show who had each keg, no journey is longer
  than `--transit`, every shipment arrived, and every keg that was sent home has been scanned since.
  It also supposes that an inferred return was sent home by the account that got the keg. So a keg
  that's lost on the road, or is stolen and turns up, can leave an honest account UNEXPLAINED.

The proofs start from files that have been read, and stop at the figures and the verdict that are to
be printed. Overflow, negative counts, the numbers of accounts and kegs, and the order of a range's
dates are checked at run time, and the proofs don't cover a run that stops there. The rest is only
tested:
- Reading the files is tested, including matching serials and names and putting statements in order.
- Giving each account its own trips, statements, rates and ledger rows is tested by running made-up
  trades through the whole command, and comparing the bills and their detail with a slow model.
- Printing, the order of rows, the warnings and the exit codes are tested. So is the rule that
  reports change no row of `trips`, and don't count towards how far the scans reach.
- For one keg on one trip, tests show that the ranges are no wider than they need to be. For several
  kegs they can be wider.
- Which cause is blamed when several fit, which stretches are printed, and that a gap is shown only
  where there is one, are all tested.
