# Notes

## Rules that must always hold
1. A keg is in only one party's hands at a time.
2. A trip releases exactly the deposit that it was charged, at most once, and only when the keg is
   back.
3. A keg that's refilled has come back, and that inferred return keeps its range of possible dates.
4. A keg that's seen again later is never charged as lost on that trip, and bears no fee on it, even
   if it was reported lost.
5. No difference is hidden: its causes and what's unexplained add up to it, and no cause is blamed
   for more kegs than the scans allow.
6. A distributor that counts truthfully has nothing unexplained, in any statement or stretch, as
   long as the scans show who had each keg, and each keg that it sent home has been scanned since.
7. With the same scans and options, adding a statement never clears an account of being UNEXPLAINED.
8. An account is UNEXPLAINED exactly when one of its printed tables shows something unexplained.
9. However the days are split, and however late scans arrive, an account's bills, each entered in
   turn, add up to one bill for all those days on the latest scans and rates.
10. A trip bears its fee at most once, however often it's reported lost.
11. A report never implies a return.
12. A warning changes no figure and no exit code.
13. Every row of every file is read, or the run is refused, unless quote marks join it to another
    row and leave no one cell with both a line break and a row's commas.
14. Spellings that differ only in case are one account, or one keg.

## Other rules that a user would notice
### Trips
- A repeat is measured from the scan just before it, so a row of them may last more than 12 hours.
  Any other scan breaks the row, but a report doesn't.
- An inferred return is taken to be by the account that got the keg. If it was another distributor,
  both may show as unexplained. Two refills in a row infer nothing.
- A return with no shipment moves no deposit. The keg is taken to have gone out to whoever brought
  it back, at any time since its last scan.
- A scan after the day of settlement keeps a keg from being lost, but releases nothing yet, and the
  keg may still be long absent. The clock isn't read, so one mistyped year does that too, and
  silences the warnings that the scans end too soon.
- A report of a keg that isn't between a shipment that stands and its next scan is ignored.
- `trips` lists each keg's rows in the order of the scans that begin them. A serial that has only
  reports is no keg to `--keg`.

### Statements
- A statement that ends after the settlement is left out. An account is "incomplete" if a day from
  its first statement to the settlement has no statement, and "none" if it has none at all. Neither
  changes the exit code.
- There are no opening balances. A keg that went out before the scans began is unexplained, unless
  its return is scanned. Movements before an account's first statement aren't compared.
- `held` may be a running balance, a stocktake or any count between them, and needn't agree with the
  statement before. After 10 of an account's kegs have gone home through others, it can state 0 to
  10 too many for good.
- A report explains only `held`, and counts as timing while the keg may still be on the road. A keg
  that's lost on its way out is unexplained in `received`.
- Scanned returns through others, and returns with no shipment, are counted as causes before the
  order of blame applies.
- A statement falls short if its `held` is less than its opening, plus `received`, less `returned`.
  Its opening is the `held` of the statement that ends the day before, or 0 if there's none. That
  changes the order of blame in it and all later ones, even after a gap. A total follows its last
  statement.
- The total of each whole run of statements with no gap is printed. A shorter stretch is printed
  only if one of its counts is unexplained, though it's explained in every statement and stretch
  inside it. Totals go in order of first day, then last day.

### Bills
- Accounts are printed by name. A bill uses the scans' spelling, and `reconcile` the statements'.
- A ledger bill inside the period is refused even if it's 0.00, or another row cancels it. The
  message gives the earliest.
- `reconcile --rates` refuses a trip with no rate as `bill` does: if it was shipped by the
  settlement, to an account that's to be printed.
- Amounts are too large if a figure in an account's bill or settlement would be beyond
  92,233,720,368,547,758.07. `--detail` refuses whatever the bill would.
- The detail has every `deposit`, `release` and `fee`, even of 0.00, and a keg's entries on one day
  are as they happened. A `correction` that isn't zero comes last in its account, dated `--to`.

### Warnings
- `reconcile` prints its warnings of ties and of short scans above its summary, and all others go to
  standard error. It warns unless the scans reach the settlement, and run `--transit` days past the
  last statement that's compared. Until a keg that was sent home is scanned, it's unexplained.
- The warnings of ties, ignored reports, the rates and the ledger look at the whole file, whatever
  the period and `--distributor` are.
- Two different rows of a keg at the same date and time are a tie, unless both are reports. Every
  command warns of ties. `reconcile` and `bill` warn of each ignored report.
- A name that's in none of the command's files but the rates opens no account, and gets one warning.
  Its rows are checked like any others.
- A ledger name that's on no shipment or return gets one warning, as the ledger first spells it, and
  still has its row. A repeat counts as a shipment or a return, but a rate doesn't.
- The warning of an old bill gives the earliest one, other than 0.00, that's dated before every
  scan, even if another row cancels it. A history that's cut any later isn't noticed. With no scans
  at all, the warning of that replaces it.
- A bill that's refused gets no warnings about the ledger.

### Reading and printing
- Outer spaces, the kind of a space, how an accent is encoded, and characters that can't be seen
  don't matter in serials, events or names. Leading zeros, inner spaces and accents do. But `i`,
  `I`, `ı` and `İ` are one letter, which sorts as `i`, so `Kır` and `Kir` are one account.
- A run is refused for two statements of one distributor that overlap, a negative rate, two rates
  with the same date and distributor, or an amount in a file such as `1.500`.
- A row's commas are one fewer than the header has columns. The rule on them covers the header and
  the columns that aren't read, and a CR by itself counts as a line break.
- In the trips and in a bill, a name or a serial that a spreadsheet would run as a formula gets a
  leading `'`. Other cells in its row may then be quoted, but never an amount.
- A control character in a name is printed as U+FFFD. A serial is printed in capitals, with `I` for
  any i, and without the characters that can't be seen.
