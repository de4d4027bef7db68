# Notes

## Open questions for the owner
- **Who gets the deposit when a keg comes back through another distributor?** Here it goes to the
  account that the keg was shipped to, which was charged it. The report names both parties.
- **When is a keg lost, and what does that cost?** Here it's lost after 180 days with no scan
  (`--lost-after`), and costs its deposit. There's no replacement fee.
- **What is "the deposit owed"?** Here it's what the distributor has been charged, less what has
  been released, since the scans began. The inputs have no payments, and one rate covers every keg.
- **Is "still hold" a running balance or a stocktake?** Either is accepted. They differ only over
  kegs that came back through another distributor, and kegs that are long absent.

## Rules that must always hold
1. A keg is in only one party's hands at a time.
2. Each trip releases its deposit at most once, and only when the keg is back.
3. A keg that's refilled has come back, and that inferred return keeps its range of possible dates.
4. A keg that's seen again later is never charged as lost on that trip.
5. No difference is hidden: its causes and what's unexplained add up to it, and no cause is blamed
   for more kegs than the scans allow.
6. A distributor that counts truthfully has nothing unexplained, as long as the scans show who had
   each keg.
