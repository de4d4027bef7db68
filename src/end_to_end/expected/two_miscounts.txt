Settled as of 2026-04-30, at a deposit of 30.00 a keg. A keg is lost after 180 days.

Account  kegs out  kegs lost  deposit owed   statements
North           2          0         60.00  UNEXPLAINED

== North ==

2026-01-01 to 2026-01-31  stated  books  diff  timing  unscanned  long absent  elsewhere  unexplained
  received                     1      1     .       .          .            .          .            .
  returned                     0      0     .       .          .            .          .            .
  held                         1      1     .       .          .            .          .            .

2026-02-01 to 2026-02-28  stated  books  diff  timing  unscanned  long absent  elsewhere  unexplained
  received                     0      1    -1      -1          .            .          .            .
  returned                     1      0    +1       .          .            .          .           +1
  held                         1      2    -1      -1          .            .          .            .

2026-03-01 to 2026-03-31  stated  books  diff  timing  unscanned  long absent  elsewhere  unexplained
  received                     0      0     .       .          .            .          .            .
  returned                     0      0     .       .          .            .          .            .
  held                         2      2     .       .          .            .          .            .

2026-04-01 to 2026-04-30  stated  books  diff  timing  unscanned  long absent  elsewhere  unexplained
  received                     0      0     .       .          .            .          .            .
  returned                     0      0     .       .          .            .          .            .
  held                         2      2     .       .          .            .          .            .

Statements added together
2026-01-01 to 2026-04-30  stated  books  diff  timing  unscanned  long absent  elsewhere  unexplained
  received                     1      2    -1       .          .            .          .           -1
  returned                     1      0    +1       .          .            .          .           +1
  held                         2      2     .       .          .            .          .            .

Statements added together
2026-02-01 to 2026-03-31  stated  books  diff  timing  unscanned  long absent  elsewhere  unexplained
  received                     0      1    -1       .          .            .          .           -1
  returned                     1      0    +1       .          .            .          .           +1
  held                         2      2     .       .          .            .          .            .

Deposits                    kegs  amount
  charged                      2   60.00
  released                     0    0.00
  owed                         2   60.00
    on kegs still out          2   60.00
    forfeited on lost kegs     0    0.00
