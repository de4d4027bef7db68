# Reviews

## 2027-01-08, at c80b14c
One small bug, in matching names. None was found in trips, lost reports, bills or the verdict.

Tried on the built program:
- 5,000 random trades against a separate model of `bill`, `--detail` and the settlement, with
  truthful stocktakes. They had ties, repeats at the 12-hour edge, reports, changes of rate and a
  leap day. All agreed, and nothing was unexplained.
- Odd amounts, dates, times, headers, quotes, line ends and names, and the ends of the calendar.
- Files that were doubled, cut short, swapped, linked or piped, and output to a full disk.
- 4.9 million scans: 4 seconds to bill, and 6 to reconcile three years of weekly statements, or 25
  for daily ones. A million scans of one keg, 100,000 accounts, or 500,000 reports took under 2.

### Bug: a Turkish name in capitals opens a second account
    scans.csv   serial,date,time,event,distributor
                K1,2026-01-05,08:00,ship,Yıldız
                Z,2026-12-31,08:00,fill,
    rates.csv   from,distributor,deposit,lost_fee
                2026-01-01,,30,90
    ledger.csv  distributor,date,kind,amount
                YILDIZ,2026-01-31,bill,30
                YILDIZ,2026-02-10,payment,30

    kegs bill scans.csv rates.csv ledger.csv --from 2026-02-01 --to 2026-02-28

YILDIZ is Yıldız in capitals, and NOTES.md says that case doesn't matter in names or serials. So
there should be one row with nothing due, as there is for Müller and MÜLLER:

    Yıldız,0,0.00,0,0.00,0,0.00,0.00,0.00,30.00,30.00,0.00

The program bills January's deposit again, with no warning:

    YILDIZ,0,0.00,0,0.00,0,0.00,-30.00,-30.00,30.00,30.00,-30.00
    Yıldız,0,0.00,0,0.00,0,0.00,30.00,30.00,0.00,0.00,30.00

`reconcile` splits the account too, and calls a truthful statement UNEXPLAINED. The same goes for
`İzmir Bira` and `İZMİR BİRA`. In serials `ı` does match `I`, but a keg that's shipped as `İZ1` and
returned as `iz1` is charged as lost.

### For the owner to decide
Each of these was seen, and follows README.md and NOTES.md, but could hurt. None gets a warning.

Money:
1. **A late report can charge the wrong account.** K1 goes to North, is refilled on 02-02, and goes
   to South on 02-03. `K1,2026-02-10,09:00,lost,North` then bills South the fee. Should a report
   that names another account get a warning?
2. **A mistyped name opens an account.** With January's bill entered under `Nroth`, North is billed
   for January again. So is `@Home`, if its name is copied from the bill as `'@Home`. A scans file
   that's cut off at `ship,Nor` bills `Nor`. Should a name that's only in one file get a warning?
3. **A ledger row that's pasted twice counts twice,** so a payment of 30.00 shows as 60.00 paid.
4. **A serial that loses its leading zeros is another keg.** Shipped as `007` and returned as `7`,
   as a spreadsheet might save it, a keg costs its deposit and its fee.
5. **A mistyped year drops a fee.** One fill dated 2062 cancels that keg's report, and silences the
   warning that the scans end too soon. A report dated 2062 does nothing.
6. **`--deposit 1.500` is taken as 1.50,** though the same amount in a file is refused.

An honest account that's UNEXPLAINED:

7. **A stolen keg turns up at the filler.** K1 is shipped on 01-05, reported on 01-20 and refilled
   on 03-10. North's quarter says received 1, returned 0, held 0, and `returned` is -1 unexplained
   for good. Should a report excuse an account from the inferred return?
8. **A keg is reported lost on the road.** On its way out it leaves `received` -1 unexplained for
   good, and on its way home `returned` +1.
9. **A running balance writes off a reported keg.** North gets K1 and K2, reports K1, and brings
   back South's K3. K1 then comes back through South. North says received 2, returned 1, held 0,
   and `held` is -1 unexplained. Only a stocktake is sure to be allowed to leave the keg out.
10. **The brewery missed a return scan,** and the keg hasn't been scanned since, or went out before
    the scans began. `returned` is +1 unexplained.

A wrong statement that's "reconciled":

11. **One keg is both returned and held.** With K1 shipped on 01-05 and refilled on 05-10, the first
    quarter may say received 1, returned 1, held 1. A keg that has come home through South may also
    stay in North's `held`.

## 2027-01-08, a second review, at 199c6f7
One small bug, in which cause is blamed. It changes no amount and no verdict. The Turkish name above
still opens a second account.

Tried on the built program, where the first review didn't look:
- 6,000 random trades with wrong statements and gaps, against a separate model, under `--as-of`,
  `--transit`, `--lost-after` and `--distributor`. It checked which stretches are printed and in
  what order, what's unexplained in `received` and `returned`, the gaps, lost kegs, returns credited
  elsewhere, warnings of short scans, and the rows of `trips`. All agreed, and each verdict and exit
  code agreed with its tables.
- The order of blame, before and after a statement falls short.
- Quotes in columns that aren't read, 16,000 columns, names such as `NA` and `null`, options given
  twice, and a closed standard output or error.
- Large fleets with accented names, and 15% of return scans missed. 22 million scans of 2 million
  kegs took 2 GB, and 44 seconds to bill or 53 to reconcile, where README.md says about 10. With
  plain names the bill took 33. Ten years of 20 accounts, with 10 million scans, took 37 seconds to
  reconcile with weekly statements, and 188 with daily ones. README.md warns of that growth.

### Bug: a long-absent keg is called timing once it's refilled
    scans.csv       serial,date,time,event,distributor
                    K1,2026-01-05,08:00,ship,North
                    K1,2026-12-01,08:00,fill,
    statements.csv  distributor,from,to,received,returned,held
                    North,2026-01-01,2026-09-30,1,0,0

    kegs reconcile scans.csv statements.csv --deposit 30

On 09-30 the keg had been out for 268 days, and North neither counts it nor says that it sent it
back. Timing fits too, since the inferred return's range crosses that day. But the statement falls
short, and README.md says that long absence is then blamed before timing, "where several causes fit
a keg". So the row should be:

    2026-01-01 to 2026-09-30  stated  books  diff  timing  unscanned  long absent  elsewhere  unexplained
      held                         0      1    -1       .          .           -1          .            .

The program prints that until December's fill is added, or if that scan is a `return`. With the fill
it prints:

      held                         0      1    -1      -1          .            .          .            .

Eighty such kegs show as timing -80, which is what the rule on falling short was asked for to mend.
It's the same if K1 was reported lost on 02-10, though NOTES.md's "may still be on the road" could
be read to allow that. The ticket that gave the rule also said that the ranges don't change, so the
owner may prefer to keep this answer, and have README.md give the exception.

### For the owner to decide
Each of these was seen, and README.md and NOTES.md don't rule it out, but it could hurt. None gets a
warning. The numbers go on from the first review's.

Money:

12. **Ditto marks drop every other row.** A ledger has a last column `note`, and three payments of
    30 with the notes `cheque`, `"` and `"`. `paid` is 60.00, since CSV takes all between the two
    marks as one cell. In the scans, a shipment vanishes in the same way. It takes a file that's
    edited as text. Should a cell that holds a whole row get a warning?
13. **Leaving out old scans credits back the old bills.** North was billed 60.00 for two kegs in
    January, and returns one in February. On February's scans alone its bill is -60.00, and not
    -30.00. README.md asks for the whole history. Should a ledger bill that's older than every scan
    get a warning?
14. **Days that a later bill covers can be billed again.** With January's deposit in a bill dated
    03-31, `--from 2026-03-01 --to 2026-03-15` bills it again as a correction.
15. **Long serials that a spreadsheet has rounded become one keg.** Three shipments on one day, two
    to North and then one to South, are all saved as `4.00638E+11`. They count as repeats, so North
    is charged nothing.
16. **A fill that's timed just after its shipment releases the deposit.** With `ship` at 08:00 and
    `fill` at 08:01, as from a scanner whose clock is fast, the keg goes out for nothing.
17. **Names that read alike are two accounts.** With `O'Neil` in the scans and `O’Neil` in the
    ledger, January is billed again.

Statements:

18. **Only the last of two `--distributor` options counts.** `--distributor North --distributor
    South` exits with 0 though North's statement is wrong. `--keg` also keeps only its last.
19. **A keg that changes trucks overnight flags an honest account.** Shipped to North at 16:00, and
    to South at 08:00 the next day, it leaves North's `received` and `returned` each -1 unexplained.
20. **One missed scan flags two honest accounts.** South brings back North's keg, and its next scan
    is a fill. Both are UNEXPLAINED.
21. **`held` can grow from nothing.** After 10 of North's kegs have come home through South, it may
    say held 0, and in the next quarter received 0, returned 0, held 7. That's "reconciled".
22. **A second scan in the yard allows a second return.** A keg is shipped once, and scanned as
    returned at 08:00 on two days running. Received 1, returned 2, held 0 is "reconciled".
