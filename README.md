# Kegs Out in the Trade

`kegs` reconciles a brewery's keg scans with its distributors' count-only statements. It rebuilds
each keg's trips, infers the returns that missed their scan, explains each difference, and settles
the deposit on each account. It also bills each account for a period. It only reads its files, and
works everything out afresh each time.

    stet build -o tmp/kegs
    tmp/kegs reconcile example/scans.csv example/statements.csv --deposit 30
    tmp/kegs bill example/scans.csv example/rates.csv example/ledger.csv \
      --from 2026-04-01 --to 2026-09-30
    tmp/kegs trips example/scans.csv --keg K3

## The files
All are UTF-8 CSV with a header. Rows and columns may be in any order, and other columns are
ignored. The exception is a keg's scans that have the same date and time, which have to be oldest
first, and get a warning. Dates are written as 2026-01-31, and times as 08:30 or 08:30:15. Amounts
have at most two decimals.

A quoted cell may have commas or several lines. But a file is refused if any cell, read or not, has
both a line break and enough commas for a row: one fewer than the header has columns, or more.
That's how two ditto marks (`"`) in a column look, and they'd hide a row. If it's an innocent note,
put it on one line or take out some commas. Commas are counted cell by cell, so ditto marks in three
columns can get past this rule. Two rows that each end `,",","` are read as one, and the second is
lost without a warning. It's best to use none.

- **[Scans](example/scans.csv):** `serial,date,time,event,distributor`. The event is `fill`,
  `ship`, `return` or `lost`. The distributor is who got the keg or brought it back, and is ignored
  for a fill or a loss. Give the whole history up to today, since a later scan is what clears a keg
  of being lost. `reconcile` warns unless the scans reach the settlement, and run `--transit` days
  past the last statement.
- **[Statements](example/statements.csv):** `distributor,from,to,received,returned,held`. A period
  includes both of its dates, and `held` is the count at its end.
- **[Rates](example/rates.csv):** `from,distributor,deposit,lost_fee`. A blank distributor means
  everyone. A trip takes its own account's latest row that had started by the day of shipment, or
  failing that, the latest such row for everyone. It keeps both amounts for good, whoever brings it
  back. A name that's in no other file opens no account, and gets a warning on standard error. A
  negative rate is refused, and so are two with the same date and distributor.
- **[Ledger](example/ledger.csv):** `distributor,date,kind,amount`. The kind is `bill` or `payment`.
  Enter each bill yourself, dated its `--to`. Amounts may be negative, and rows on one day add up.
  Its bills are only ever for the scanned trips, and the next correction would credit back any
  other. Enter any other debt, such as an opening balance, as a negative payment.

Case doesn't matter in serials, names, events or kinds. So that this holds in Turkish too, `i`, `I`,
`ı` and `İ` are one letter, which sorts as `i` and is printed as `I` in a serial. `Kır` and `Kir`
are therefore one account. Other accents matter.

A keg's two shipments in a row, or two returns in a row, are a *repeat* if they're on one day or
less than 12 hours apart. In every command the last shipment stands, and the first return, whoever
they name. Any other scan between them breaks the row.

### Reporting a keg lost
When a distributor says that a keg was destroyed or stolen, add a *report* to the scans:

    K1,2026-02-10,09:00,lost,

The trip that the keg is on at that date and time becomes lost on the earliest of its reports and
its `--lost-after` day. It forfeits its deposit and bears its fee once, however often it's reported.
If the keg is scanned again it isn't lost after all, and the next correction takes back the fee.

A report is typed at a desk, so it doesn't count as a scan. It implies no return, breaks no row of
repeats, and doesn't count towards how far the scans reach. But if it has the same date and time as
a scan, the two have to be oldest first. A report of a keg that wasn't out changes no figure, and
`reconcile` and `bill` warn of it on standard error.

## reconcile
| Option | Meaning | Default |
|-|-|-|
| `--deposit AMOUNT` | the deposit on every keg | one of these two is required |
| `--rates FILE` | count each trip at its own deposit, with no fees | |
| `--as-of DATE` | the day of settlement | the end of the last statement |
| `--transit DAYS` | the longest journey to or from a distributor | 3 |
| `--lost-after DAYS` | how long a keg may go unseen | 180 |
| `--distributor NAME` | report only this account | all of them |

[The reconciliation](example/reconciliation.txt) starts with what each account owes: the deposits that it was
charged, less those released.

    Account  kegs out  kegs lost  deposit owed   statements
    North           0          1         30.00   reconciled
    South           1          1         60.00  UNEXPLAINED

Each account's statements, returns credited elsewhere, lost kegs and deposits follow. A difference
is the stated count less the brewery's, and is divided among its causes:

    2026-01-01 to 2026-03-31  stated  books  diff  timing  unscanned  long absent  elsewhere  unexplained
      received                     1      2    -1      -1          .            .          .            .
      returned                     1      0    +1       .          .            .         +1            .
      held                         0      2    -2      -1          .            .         -1            .

- **timing:** a keg was on the road as the period began or ended, or an inferred return's range of
  dates crosses that day.
- **unscanned:** a keg came back with no scan of its going out.
- **long absent:** a keg had been out for `--lost-after` days or had been reported lost, and the
  distributor doesn't count it.
- **elsewhere:** a keg went out to one distributor and came back through another.

A statement has no serial numbers, so a cause is one that the scans allow, and not a certainty. What
is *unexplained* is beyond all of them together. The deposits come from the scans alone.

Where several causes fit a keg, they're blamed in the order above. But a statement *falls short* if
its `held` is less than its opening, plus its `received`, less its `returned`. Its opening is the
`held` of the account's statement that ends the day before it begins, or 0 if there's none. In an
account's first statement that falls short, and all its later ones, even after a gap, long absence
is blamed just before timing. A total follows its last statement. This is still a guess, and changes
neither what's unexplained nor any deposit.

Statements with no gap between them are a *run*. Every stretch of two or more in a run is also added
together and compared, which catches a keg that's counted in two periods or in neither. Anything
unexplained in one makes the account UNEXPLAINED. A whole run's total is always printed. A shorter
stretch is printed only if one of its counts is unexplained while that count is explained in every
statement and smaller stretch inside it. Totals go in order of first day, then last day.

The verdict has two limits:
- The brewery's own missed shipment or return scan can leave an honest account UNEXPLAINED by a few
  kegs, with no warning. It often clears when those kegs are next scanned.
- "Reconciled" doesn't mean that a statement's three counts agree with one another.

It exits with 1 if anything is unexplained, 2 for a bad file or option, and 3 if output was lost.
A closed pipe ends it with 141. With `--rates`, it also exits with 2 if an account that's to be
printed has a trip with no rate, shipped by the settlement.

## bill
This bills the days from `--from` to `--to`, including both. It takes `--lost-after` and
`--distributor` as `reconcile` does. It prints CSV, with a row for each account in the scans or the
ledger, by name. The scans' spelling wins.

    distributor,shipped,charged,back,released,lost,fees,correction,bill,brought_forward,paid,due
    North,0,0.00,1,30.00,1,90.00,0.00,60.00,60.00,60.00,60.00
    South,0,0.00,0,0.00,1,80.00,0.00,80.00,55.50,0.00,135.50

| Columns | Meaning |
|-|-|
| `shipped,charged` | trips shipped in the period, and their deposits |
| `back,released` | trips whose deposits the books release in the period, and those deposits |
| `lost,fees` | trips that become lost in the period, when first reported or `--lost-after` days after shipment if that's sooner, and their fees, on top of the forfeited deposits |
| `correction` | charged less released plus fees, for all days before `--from`, on today's scans and rates, less the ledger's bills dated before `--from` |
| `bill` | charged less released, plus fees and correction |
| `brought_forward` | the ledger's bills less its payments, dated before `--from` |
| `paid` | payments dated in the period |
| `due` | brought forward plus bill, less paid |

So when a lost keg turns up, the next correction takes back its fee. A report that's entered after
its period was billed shows up there too. Bills dated `--to` or later are ignored, as are payments
after it, so a period can be run again.

`--detail` prints instead the rows that add up to each bill, by account, date and serial, and then
as they happened. The entry is `deposit`, `release` or `fee`, even if it's 0.00. A `correction` that
isn't zero comes last in its account, dated `--to`.

    distributor,date,serial,entry,shipped,amount
    North,2026-04-15,K3,release,2026-01-05,-30.00
    North,2026-07-04,K4,fee,2026-01-05,90.00
    South,2026-09-27,K1,fee,2026-03-31,80.00

It exits with 0 whatever is due, and warns on standard error of ties, of reports of kegs that weren't
out, and of scans that don't reach `--to`. It prints no rows and exits with 2 for a bad file or
option, or if an account that's to be printed has any of these:
- a trip with no rate, shipped by `--to`
- a ledger bill that's dated in the period but before `--to`
- amounts too large to add up

It also warns on standard error if the ledger doesn't fit the scans. That looks at the whole ledger,
whatever the period and `--distributor` are, and changes no figure:
- **A bill other than 0.00 is dated before the earliest scan.** Old scans may be missing, and the
  correction credits back whatever was billed for them. The warning gives the earliest such bill's
  date. A history that's cut any later isn't noticed: one scan on or before that date is enough to
  silence it.
- **A name is on no shipment or return in the scans.** If it's mistyped, its bills are charged again
  under the right name. Each such name gets one warning, as the ledger first spells it, and still
  has its account and its row.

## trips
This lists the trips as CSV, for every keg or for one `--keg` or `--distributor`. The status is
`out`, `returned`, `inferred`, or `unmatched` for a return with no shipment. Reports change no row.
Each keg's rows are in the order of the scans that begin them: the shipment that stands, or the
unmatched return.

    serial,distributor,shipped,status,back_earliest,back_latest,back_via
    K3,North,2026-01-05,inferred,2026-01-05,2026-04-15,

## What's proved, and what's tested
A *report* here is a `lost` row, and a *scan* is any other row of the scans file.

Proved of one keg, whatever the order of its rows:
- Scans and reports are taken by date and time, and ties in the order that they're given.
- Each shipment has exactly one trip, unless the next scan repeats it. There are no other trips,
  and each is over by the day that the next one starts.
- The very next scan after the shipment ends the trip. A return scan gives it an exact date and a
  carrier. Any other scan gives it a range, from the day of the shipment to the day of that scan.
  With no next scan, the keg is still out.
- A keg that's scanned after a shipment is never charged as lost on that trip, even if it was
  reported.
- A deposit is released exactly when the scan that ends its trip was made by the day of settlement.
- Each return with no shipment is listed once, unless it repeats the return before it. Its place
  is after exactly those trips whose shipments came before it. Printing the rows in that order is
  only tested.
- A trip takes the first report between its shipment and the next scan, and no other. Each report
  that falls in no trip is set aside for a warning.

Proved of the accounts:
- A keg that's never seen again is lost from its `--lost-after` day, or from its trip's first report
  if that's sooner.
- A trip takes its rate as "The files" says, however it ends.
- A trip is charged once, only to the account that it was shipped to, and releases exactly that
  deposit, at most once. What's owed is what was charged less what was released.
- The kegs that are listed as lost are exactly those that are charged as lost.
- A keg that's returned through another distributor by the day of settlement is counted once on
  each of the two accounts.

Proved of an account's bill, where its earlier bills are those in the ledger. One that was sent but
not entered, or entered under another name, is charged again:
- Each figure is what the table of columns says. A keg that's seen again bears no fee on that trip.
- A trip's earlier bills and this one never add up to more than one deposit and one fee, however
  often it's reported.
- Whatever was billed for the earlier days, those bills and this one add up to one bill for all the
  days, on the latest scans and rates. So it doesn't matter how the days were split, or how late the
  scans came.
- What's due is the settlement's deposit owed, plus all fees, less all payments up to `--to`.
- Adding bills dated `--to` or later, or payments after it, changes no figure.
- The detail's amounts and the correction add up to the bill.
- The bill is refused if a trip that was shipped by `--to` has no rate, or a ledger bill is dated in
  the period but before `--to`. Otherwise it's refused only for amounts too large to add up.

Proved of the statements:
- The books' three counts, and each cause's range, are those that [ranges.stet](src/ranges.stet)
  defines. A difference equals its causes plus what's unexplained. Each cause stays within its
  range, and exactly what those ranges can't reach is unexplained.
- Each statement that ends by the settlement is compared, and so is the total of each whole run with
  no gap. An account is UNEXPLAINED exactly when one of those statements, or any stretch of them,
  has a count beyond its ranges. That's also exactly when one of its tables has something
  unexplained.
- Adding statements never clears an account of being UNEXPLAINED, even if that makes the settlement
  later.
- An account is called "reconciled" only if nothing is unexplained, and every day from its first
  statement to the settlement has a statement.
- Truthful statements leave nothing unexplained, singly or in any stretch. `held` may be a running
  balance with nothing written off, or a stocktake that may leave out long-absent and reported kegs.
  [The proof](src/fairness.stet) supposes that:
  - The scans show who had each keg, and no journey is longer than `--transit`.
  - Every keg that was shipped arrived, and every keg that was sent home has been scanned since. So
    a keg that's lost on the road can leave an honest account UNEXPLAINED, even if it's reported.
  - A keg with an inferred return was sent home by the account that got it. So a stolen keg that
    turns up with no return scan can do the same.

The proofs start from files that have been read, and stop at the figures and the verdict that are to
be printed. These are only tested:
- Reading the files, which includes matching serials and names, and putting statements in order.
- Giving each account its own book and statements under the options, printing, the warnings and the
  exit codes. A simulated trade with missed scans is run through the whole command.
- Giving each account its own rates and ledger rows, and the detail's separate rows and their order.
  Whole bills and their detail are compared with a slow model, and entered in turn with late scans.
- That the ranges are no wider than they need to be. For one keg on one trip, they're compared with
  everything that could have happened to it. For several kegs they can be wider: `held` may be
  anywhere between a running balance and a stocktake.
- Which cause is chosen when several could be, which includes finding a statement that falls short.
- Which of the miscounted stretches are printed, and in what order.
- That a gap is reported only where there is one.
- That `trips` prints the same rows with and without the reports, and that reports don't count
  towards how far the scans reach.

Overflow, negative counts, account numbers and the order of a range's two dates are checked at run
time. The proofs don't cover a run that stops at one of those checks.

A year of 2 million kegs, with 22.5 million scans, takes about 10 seconds and 1.5 GB to reconcile or
bill, and half as long again with `--detail`. Three years of weekly statements, for 20 accounts and
5 million scans, take about 6 seconds. The time to reconcile also grows with an account's trips
multiplied by its statements, and with the square of its statements.
