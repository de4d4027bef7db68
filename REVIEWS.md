# Reviews

## 2027-01-08, at c80b14c
One small bug, in matching names. None was found in trips, lost reports, bills or the verdict.

Tried on the built program:
- 5,000 random trades against a separate model of `bill`, `--detail` and the settlement, with
  truthful stocktakes. They had ties, repeats at the 12-hour edge, reports, changes of rate and a
  leap day. All agreed, and nothing was unexplained.
- Odd amounts, dates, times, headers, quotes, line ends and names, and the ends of the calendar.
- Files that were doubled, cut short, swapped, linked or piped, and output to a full disk.
- 4.9 million scans: 4 seconds to bill, and 6 to reconcile three years of weekly statements, or 25
  for daily ones. A million scans of one keg, 100,000 accounts, or 500,000 reports took under 2.

### Bug: a Turkish name in capitals opens a second account
    scans.csv   serial,date,time,event,distributor
                K1,2026-01-05,08:00,ship,Yıldız
                Z,2026-12-31,08:00,fill,
    rates.csv   from,distributor,deposit,lost_fee
                2026-01-01,,30,90
    ledger.csv  distributor,date,kind,amount
                YILDIZ,2026-01-31,bill,30
                YILDIZ,2026-02-10,payment,30

    kegs bill scans.csv rates.csv ledger.csv --from 2026-02-01 --to 2026-02-28

YILDIZ is Yıldız in capitals, and NOTES.md says that case doesn't matter in names or serials. So
there should be one row with nothing due, as there is for Müller and MÜLLER:

    Yıldız,0,0.00,0,0.00,0,0.00,0.00,0.00,30.00,30.00,0.00

The program bills January's deposit again, with no warning:

    YILDIZ,0,0.00,0,0.00,0,0.00,-30.00,-30.00,30.00,30.00,-30.00
    Yıldız,0,0.00,0,0.00,0,0.00,30.00,30.00,0.00,0.00,30.00

`reconcile` splits the account too, and calls a truthful statement UNEXPLAINED. The same goes for
`İzmir Bira` and `İZMİR BİRA`. In serials `ı` does match `I`, but a keg that's shipped as `İZ1` and
returned as `iz1` is charged as lost.

### For the owner to decide
Each of these was seen, and follows README.md and NOTES.md, but could hurt. None gets a warning.

Money:
1. **A late report can charge the wrong account.** K1 goes to North, is refilled on 02-02, and goes
   to South on 02-03. `K1,2026-02-10,09:00,lost,North` then bills South the fee. Should a report
   that names another account get a warning?
2. **A mistyped name opens an account.** With January's bill entered under `Nroth`, North is billed
   for January again. So is `@Home`, if its name is copied from the bill as `'@Home`. A scans file
   that's cut off at `ship,Nor` bills `Nor`. Should a name that's only in one file get a warning?
3. **A ledger row that's pasted twice counts twice,** so a payment of 30.00 shows as 60.00 paid.
4. **A serial that loses its leading zeros is another keg.** Shipped as `007` and returned as `7`,
   as a spreadsheet might save it, a keg costs its deposit and its fee.
5. **A mistyped year drops a fee.** One fill dated 2062 cancels that keg's report, and silences the
   warning that the scans end too soon. A report dated 2062 does nothing.
6. **`--deposit 1.500` is taken as 1.50,** though the same amount in a file is refused.

An honest account that's UNEXPLAINED:

7. **A stolen keg turns up at the filler.** K1 is shipped on 01-05, reported on 01-20 and refilled
   on 03-10. North's quarter says received 1, returned 0, held 0, and `returned` is -1 unexplained
   for good. Should a report excuse an account from the inferred return?
8. **A keg is reported lost on the road.** On its way out it leaves `received` -1 unexplained for
   good, and on its way home `returned` +1.
9. **A running balance writes off a reported keg.** North gets K1 and K2, reports K1, and brings
   back South's K3. K1 then comes back through South. North says received 2, returned 1, held 0,
   and `held` is -1 unexplained. Only a stocktake is sure to be allowed to leave the keg out.
10. **The brewery missed a return scan,** and the keg hasn't been scanned since, or went out before
    the scans began. `returned` is +1 unexplained.

A wrong statement that's "reconciled":

11. **One keg is both returned and held.** With K1 shipped on 01-05 and refilled on 05-10, the first
    quarter may say received 1, returned 1, held 1. A keg that has come home through South may also
    stay in North's `held`.
