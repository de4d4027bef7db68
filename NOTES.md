# Notes

## Rules that must always hold
1. A keg is in only one party's hands at a time.
2. A trip releases exactly the deposit that it was charged, at most once, and only when the keg is
   back.
3. A keg that's refilled has come back, and that inferred return keeps its range of possible dates.
4. A keg that's seen again later is never charged as lost on that trip, and bears no fee on it, even
   if it was reported lost.
5. No difference is hidden: its causes and what's unexplained add up to it, and no cause is blamed
   for more kegs than the scans allow.
6. A distributor that counts truthfully has nothing unexplained, in any statement or stretch, as
   long as the scans show who had each keg, and each keg that it sent home has been scanned since.
7. With the same scans and options, adding a statement never clears an account of being UNEXPLAINED.
8. An account is UNEXPLAINED exactly when one of its printed tables shows something unexplained.
9. However the days are split, and however late scans arrive, an account's bills, each entered in
   turn, add up to one bill for all those days on the latest scans and rates.
10. A trip bears its fee at most once, however often it's reported lost.
11. A report never implies a return. With no reports, only `--lost-after` makes a keg lost.
12. A warning changes no figure and no exit code.
13. Every row of every file is read, or the run is refused, unless quote marks join it to another
    row and leave no one cell with both a line break and a row's commas.
14. Spellings that differ only in case are one account, or one keg.

## Other rules that a user would notice
- Every scan is made at the brewery, so a new shipment implies a return just as a refill does,
  unless it's a repeat.
- Two refills in a row infer nothing and aren't listed, since no account is known.
- A keg whose return wasn't scanned is taken to have been brought back by the account that got it.
  If it was another distributor, that may show as unexplained on both.
- The books count an inferred return, and release its deposit, on the last day of its range.
- A keg that comes back through another distributor releases its deposit to the account that it was
  shipped to. `reconcile` names both parties.
- A keg is lost after `--lost-after` days with no scan, or on the day of its trip's first report if
  that's sooner. It costs its deposit, and in a bill its fee.
- For a report, a keg is out from the shipment that stands until its next scan, even if that scan
  only infers the return. It isn't out between a shipment and its repeat, or before a return with no
  shipment.
- Each report of a keg that wasn't out gets its own warning, whatever its date and `--distributor`.
- A serial that has only reports is no keg to `trips --keg`.
- A reported keg that may still be on the road counts under timing, and not as long absent.
- A report explains only `held`. A keg that's lost on its way out, and so is never counted as
  received, is unexplained there.
- The deposit owed in `reconcile` is what was charged less what was released, since the scans began.
  It leaves out fees and payments.
- An account's own rate never ends: a later row for everyone doesn't replace it.
- A name that's only in the rates gets one warning, whatever `--distributor` is, and its rows are
  checked like any others. For `reconcile`, the other files are the scans and the statements.
- A ledger name that's on no shipment or return gets its warning even if there are no scans, or it's
  in the rates. A shipment or a return counts even if it's a repeat, or is dated after `--to`.
- A bill that's refused gets no warnings about the ledger.
- The warning of a bill that's older than the scans goes by each row of the ledger, so it comes even
  if another row cancels that bill. With no scans at all, it's replaced by the warning of that.
- An amount in a file may have only two characters after its point, so `1.500` is refused, and isn't
  read as 1.50.
- An account's first bill has all that came before `--from` as its correction. A change to an old
  rate, or to `--lost-after`, also shows up as a correction.
- A ledger bill inside the period is refused even if it's 0.00, or another row cancels it. If there
  are several, the message gives the earliest.
- Amounts are too large to add up if a figure in an account's bill or settlement would be beyond
  92,233,720,368,547,758.07. `--detail` refuses whatever the bill would.
- The clock isn't read, so a scan dated in the future is accepted. One mistyped year keeps that keg
  from being lost, and silences the warnings that the scans end too soon.
- A scan after the day of settlement keeps a keg from being lost, but releases nothing yet.
- Different scans of a keg with the same date and time are taken in the order of the file. Every
  command then warns, `trips` and `bill` on standard error. It isn't narrowed by `--distributor`.
  The same goes for a report and a scan, but two reports are never a tie.
- A repeat is measured from the scan just before it, even if that's a repeat too. So a row of them
  may last more than 12 hours.
- A return with no shipment moves no deposit. The keg is taken to have gone out to whoever brought
  it back, at any time since its last scan.
- A keg that's on its way home is unexplained until it's scanned, so the scans should run
  `--transit` days past the last statement that's compared. `reconcile` warns if they don't. If its
  return scan was missed, it's unexplained until its next scan, with no warning.
- `held` may be a running balance, a stocktake or any count between them. After 10 of an account's
  kegs have gone home through others, it can state 0 to 10 too many for good.
- The books have no opening balances. A keg that went out before the scans began is unexplained,
  unless its return is scanned. Movements before an account's first statement aren't compared, and
  don't make it "incomplete".
- Scanned returns through others, and returns with no shipment, are counted as causes first. What's
  left goes to the causes in the order that README.md gives.
- A keg may be long absent in a statement's period and yet not lost, because it was seen later.
- Each count is compared with the scans by itself, so a statement needn't agree with itself or with
  the `held` of the one before it.
- A statement that ends after the day of settlement is left out.
- An account is "incomplete" if a day from its first statement to the settlement has no statement,
  and shows "none" if it has none at all. Neither changes the exit code.
- Case, outer spaces, the kind of a space, how an accent is encoded, and characters that can't be
  seen don't matter in serials, events or names. Leading zeros, inner spaces and accents do, apart
  from a dot above an i.
- One bad row, or two statements of one distributor that overlap, refuses the whole run.
- The rule on a cell with a line break and a row's commas covers the header too, and a CR by itself
  counts as a line break.
- In the list of trips and in a bill, a name or a serial that a spreadsheet would run as a formula
  gets a leading `'`. Other cells in its row may then be quoted, but never an amount.
- A control character in a name is printed as U+FFFD. A serial is printed in capitals, without the
  characters that can't be seen.
