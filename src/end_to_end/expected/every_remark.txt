Settled as of 2026-03-31, at a deposit of 30.00 a keg. A keg is lost after 60 days.

Warning: different scans of K2 have the same date and time, so they're taken in the order of the file, which has to be oldest first. This affects 1 keg.

Account  kegs out  kegs lost  deposit owed  statements
North           1          1         60.00  incomplete
South           1          0         30.00        none

== North ==

2026-01-01 to 2026-01-31  stated  books  diff  timing  unscanned  long absent  elsewhere  unexplained
  received                     3      2    +1       .         +1            .          .            .
  returned                     0      0     .       .          .            .          .            .
  held                         3      2    +1       .         +1            .          .            .

2026-03-01 to 2026-03-31  stated  books  diff  timing  unscanned  long absent  elsewhere  unexplained
  received                     0      0     .       .          .            .          .            .
  returned                     1      0    +1       .         +1            .          .            .
  held                         1      2    -1       .          .           -1          .            .

No statement was compared for 2026-02-01 to 2026-02-28.

Lost kegs     shipped  days out
  K1       2026-01-05        85

Deposits                    kegs  amount
  charged                      2   60.00
  released                     0    0.00
  owed                         2   60.00
    on kegs still out          1   30.00
    forfeited on lost kegs     1   30.00

== South ==

Deposits                    kegs  amount
  charged                      1   30.00
  released                     0    0.00
  owed                         1   30.00
    on kegs still out          1   30.00
    forfeited on lost kegs     0    0.00
