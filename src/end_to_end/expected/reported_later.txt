Settled as of 2026-03-04, at a deposit of 30.00 a keg. A keg is lost after 180 days.

Warning: the scans end on 2026-02-27, so a keg that's come back since then shows as out or lost.

Warning: the scans end on 2026-02-27, so a keg that was on its way home on 2026-02-28 may show as unexplained.

Account  kegs out  kegs lost  deposit owed   statements
South           0          1         30.00  UNEXPLAINED

== South ==

2026-01-01 to 2026-02-28  stated  books  diff  timing  unscanned  long absent  elsewhere  unexplained
  received                     1      1     .       .          .            .          .            .
  returned                     0      0     .       .          .            .          .            .
  held                         0      1    -1       .          .            .          .           -1

No statement was compared for 2026-03-01 to 2026-03-04.

Lost kegs     shipped  days out
  K3       2026-01-20        43

Deposits                    kegs  amount
  charged                      1   30.00
  released                     0    0.00
  owed                         1   30.00
    on kegs still out          0    0.00
    forfeited on lost kegs     1   30.00
