# Notes

## Open questions for the owner
- **Who gets the deposit when a keg comes back through another distributor?** Here it goes to the
  account that the keg was shipped to, which was charged it. The report names both parties.
- **When is a keg lost, and what does that cost?** Here it's lost after 180 days with no scan
  (`--lost-after`), and costs its deposit. There's no replacement fee.
- **What is "the deposit owed"?** Here it's what the distributor has been charged, less what has
  been released, since the scans began. The inputs have no payments, and one rate covers every keg.
- **Is "still hold" a running balance or a stocktake?** Either is accepted. They differ only over
  kegs that came back through another distributor, and kegs that are long absent.

## Rules that must always hold
1. A keg is in only one party's hands at a time.
2. Each trip releases its deposit at most once, and only when the keg is back.
3. A keg that's refilled has come back, and that inferred return keeps its range of possible dates.
4. A keg that's seen again later is never charged as lost on that trip.
5. No difference is hidden: its causes and what's unexplained add up to it, and no cause is blamed
   for more kegs than the scans allow.
6. A distributor that counts truthfully has nothing unexplained, as long as the scans show who had
   each keg.

## Other rules that a user would notice
- Every scan is made at the brewery, so a new shipment implies a return just as a refill does.
- The books count an inferred return, and release its deposit, on the last day of its range.
- A scan after the day of settlement keeps a keg from being lost, but releases nothing yet.
- Different scans of a keg with the same date and time are taken in the order of the file. Both
  commands then warn, `trips` on standard error. The warning isn't narrowed by `--distributor`.
- Of shipments in a row on one day, the last stands. Of returns in a row on one day, the first does.
- A return with no shipment moves no deposit. The keg is taken to have gone out to whoever brought
  it back, at any time since its last scan.
- There are no opening balances. A keg that went out before the scans began is unexplained, unless
  its return is scanned.
- A keg that's on its way home is unexplained until it's scanned, so the scans should run `--transit`
  days past the last statement that's compared. The report warns if they don't.
- An inferred return is taken to have come through the account that got the keg. If another
  distributor brought it back, that may show as unexplained on both.
- Scanned returns through others, and returns with no shipment, are counted as causes first. What's
  left goes to timing, unscanned, long absent and elsewhere, in that order.
- A keg may be long absent in a statement's period and yet not lost, because it was seen later.
- Each count is explained by itself. Statements with no gap between them are also compared added
  together, which catches a keg that's counted in two periods, unless the whole run's own causes can
  account for it. Shorter stretches of a run aren't compared.
- A statement that ends after the day of settlement is left out.
- An account is "incomplete" if a day from its first statement to the settlement has no statement,
  and shows "none" if it has none at all. Neither changes the exit code, and nor does a warning.
- Case, outer spaces, the kind of a space, how an accent is encoded, and characters that can't be
  seen don't matter in serials, events or names. Leading zeros, inner spaces and accents do.
- One bad row, or two statements of one distributor that overlap, refuses the whole run.
- In the list of trips, a cell that a spreadsheet would run as a formula gets a leading `'`.
- A control character in a name is printed as U+FFFD.
