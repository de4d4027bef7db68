Settled as of 2026-03-31, at a deposit of 30.00 a keg. A keg is lost after 180 days.

Account  kegs out  kegs lost  deposit owed  statements
North           1          0         30.00  reconciled

== North ==

2026-01-01 to 2026-01-31  stated  books  diff  timing  unscanned  long absent  elsewhere  unexplained
  received                     2      2     .       .          .            .          .            .
  returned                     1      0    +1      +1          .            .          .            .
  held                         1      2    -1      -1          .            .          .            .

2026-02-01 to 2026-02-28  stated  books  diff  timing  unscanned  long absent  elsewhere  unexplained
  received                     0      0     .       .          .            .          .            .
  returned                     0      1    -1      -1          .            .          .            .
  held                         1      1     .       .          .            .          .            .

2026-03-01 to 2026-03-31  stated  books  diff  timing  unscanned  long absent  elsewhere  unexplained
  received                     0      0     .       .          .            .          .            .
  returned                     1      0    +1      +1          .            .          .            .
  held                         0      1    -1      -1          .            .          .            .

Statements added together
2026-01-01 to 2026-03-31  stated  books  diff  timing  unscanned  long absent  elsewhere  unexplained
  received                     2      2     .       .          .            .          .            .
  returned                     2      1    +1      +1          .            .          .            .
  held                         0      1    -1      -1          .            .          .            .

Deposits                    kegs  amount
  charged                      2   60.00
  released                     1   30.00
  owed                         1   30.00
    on kegs still out          1   30.00
    forfeited on lost kegs     0    0.00
