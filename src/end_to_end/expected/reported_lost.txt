Settled as of 2026-02-28, at the rates given. A keg is lost after 180 days.

Account  kegs out  kegs lost  deposit owed  statements
North           1          2         95.00  reconciled
South           1          0         30.00  reconciled

== North ==

2026-01-01 to 2026-01-31  stated  books  diff  timing  unscanned  long absent  elsewhere  unexplained
  received                     2      2     .       .          .            .          .            .
  returned                     0      0     .       .          .            .          .            .
  held                         2      2     .       .          .            .          .            .

2026-02-01 to 2026-02-28  stated  books  diff  timing  unscanned  long absent  elsewhere  unexplained
  received                     1      1     .       .          .            .          .            .
  returned                     0      0     .       .          .            .          .            .
  held                         1      3    -2       .          .           -2          .            .

Statements added together
2026-01-01 to 2026-02-28  stated  books  diff  timing  unscanned  long absent  elsewhere  unexplained
  received                     3      3     .       .          .            .          .            .
  returned                     0      0     .       .          .            .          .            .
  held                         1      3    -2       .          .           -2          .            .

Lost kegs     shipped  days out
  K1       2026-01-05        54
  K2       2026-02-03        25

Deposits                    kegs  amount
  charged                      3   95.00
  released                     0    0.00
  owed                         3   95.00
    on kegs still out          1   30.00
    forfeited on lost kegs     2   65.00

== South ==

2026-01-01 to 2026-02-28  stated  books  diff  timing  unscanned  long absent  elsewhere  unexplained
  received                     1      1     .       .          .            .          .            .
  returned                     0      0     .       .          .            .          .            .
  held                         1      1     .       .          .            .          .            .

Deposits                    kegs  amount
  charged                      1   30.00
  released                     0    0.00
  owed                         1   30.00
    on kegs still out          1   30.00
    forfeited on lost kegs     0    0.00
