Settled as of 2026-02-28, at the rates given. A keg is lost after 180 days.

Account  kegs out  kegs lost  deposit owed  statements
North           3          0        100.00  reconciled
South           2          0         51.00  reconciled

== North ==

2026-01-01 to 2026-02-28  stated  books  diff  timing  unscanned  long absent  elsewhere  unexplained
  received                     5      5     .       .          .            .          .            .
  returned                     1      2    -1       .          .            .         -1            .
  held                         3      3     .       .          .            .          .            .

Returns credited elsewhere  returned by them  returned for them
  South                                    1                  0

Deposits                    kegs  amount
  charged                      5  160.00
  released                     2   60.00
  owed                         3  100.00
    on kegs still out          3  100.00
    forfeited on lost kegs     0    0.00

== South ==

2026-01-01 to 2026-02-28  stated  books  diff  timing  unscanned  long absent  elsewhere  unexplained
  received                     3      2    +1       .         +1            .          .            .
  returned                     2      0    +2       .         +1            .         +1            .
  held                         2      2     .       .          .            .          .            .

Returns credited elsewhere  returned by them  returned for them
  North                                    0                  1

Deposits                    kegs  amount
  charged                      2   51.00
  released                     0    0.00
  owed                         2   51.00
    on kegs still out          2   51.00
    forfeited on lost kegs     0    0.00
