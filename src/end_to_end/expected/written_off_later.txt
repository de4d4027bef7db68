Settled as of 2026-09-30, at a deposit of 30.00 a keg. A keg is lost after 180 days.

Account  kegs out  kegs lost  deposit owed  statements
North           3          1        120.00  reconciled

== North ==

2026-01-01 to 2026-07-31  stated  books  diff  timing  unscanned  long absent  elsewhere  unexplained
  received                     1      2    -1      -1          .            .          .            .
  returned                     0      0     .       .          .            .          .            .
  held                         1      2    -1      -1          .            .          .            .

2026-08-01 to 2026-08-31  stated  books  diff  timing  unscanned  long absent  elsewhere  unexplained
  received                     2      1    +1      +1          .            .          .            .
  returned                     0      0     .       .          .            .          .            .
  held                         2      3    -1       .          .           -1          .            .

2026-09-01 to 2026-09-30  stated  books  diff  timing  unscanned  long absent  elsewhere  unexplained
  received                     1      1     .       .          .            .          .            .
  returned                     0      0     .       .          .            .          .            .
  held                         3      4    -1       .          .           -1          .            .

Statements added together
2026-01-01 to 2026-09-30  stated  books  diff  timing  unscanned  long absent  elsewhere  unexplained
  received                     4      4     .       .          .            .          .            .
  returned                     0      0     .       .          .            .          .            .
  held                         3      4    -1       .          .           -1          .            .

Lost kegs     shipped  days out
  K1       2026-01-05       268

Deposits                    kegs  amount
  charged                      4  120.00
  released                     0    0.00
  owed                         4  120.00
    on kegs still out          3   90.00
    forfeited on lost kegs     1   30.00
