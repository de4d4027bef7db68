Settled as of 2026-09-30, at a deposit of 30.00 a keg. A keg is lost after 180 days.

Account  kegs out  kegs lost  deposit owed  statements
North           1          0         30.00  reconciled

== North ==

2026-01-01 to 2026-09-30  stated  books  diff  timing  unscanned  long absent  elsewhere  unexplained
  received                     1      1     .       .          .            .          .            .
  returned                     0      0     .       .          .            .          .            .
  held                         0      1    -1      -1          .            .          .            .

Deposits                    kegs  amount
  charged                      1   30.00
  released                     0    0.00
  owed                         1   30.00
    on kegs still out          1   30.00
    forfeited on lost kegs     0    0.00
