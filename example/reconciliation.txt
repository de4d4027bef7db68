Settled as of 2026-09-30, at a deposit of 30.00 a keg. A keg is lost after 180 days.

Warning: the scans end on 2026-10-02, so a keg that was on its way home on 2026-09-30 may show as unexplained.

Account  kegs out  kegs lost  deposit owed   statements
North           0          1         30.00   reconciled
South           1          1         60.00  UNEXPLAINED

== North ==

2026-01-01 to 2026-03-31  stated  books  diff  timing  unscanned  long absent  elsewhere  unexplained
  received                     4      4     .       .          .            .          .            .
  returned                     2      2     .      +1          .            .         -1            .
  held                         2      2     .       .          .            .          .            .

2026-04-01 to 2026-09-30  stated  books  diff  timing  unscanned  long absent  elsewhere  unexplained
  received                     0      0     .       .          .            .          .            .
  returned                     0      1    -1      -1          .            .          .            .
  held                         0      1    -1       .          .           -1          .            .

Statements added together
2026-01-01 to 2026-09-30  stated  books  diff  timing  unscanned  long absent  elsewhere  unexplained
  received                     4      4     .       .          .            .          .            .
  returned                     2      3    -1       .          .            .         -1            .
  held                         0      1    -1       .          .           -1          .            .

Returns credited elsewhere  returned by them  returned for them
  South                                    1                  0

Lost kegs     shipped  days out
  K4       2026-01-05       268

Deposits                    kegs  amount
  charged                      4  120.00
  released                     3   90.00
  owed                         1   30.00
    on kegs still out          0    0.00
    forfeited on lost kegs     1   30.00

== South ==

2026-01-01 to 2026-03-31  stated  books  diff  timing  unscanned  long absent  elsewhere  unexplained
  received                     1      2    -1      -1          .            .          .            .
  returned                     1      0    +1       .          .            .         +1            .
  held                         0      2    -2      -1          .            .         -1            .

2026-04-01 to 2026-09-30  stated  books  diff  timing  unscanned  long absent  elsewhere  unexplained
  received                     2      0    +2      +1          .            .          .           +1
  returned                     1      0    +1      +1          .            .          .            .
  held                         1      2    -1       .          .            .         -1            .

Statements added together
2026-01-01 to 2026-09-30  stated  books  diff  timing  unscanned  long absent  elsewhere  unexplained
  received                     3      2    +1       .          .            .          .           +1
  returned                     2      0    +2      +1          .            .         +1            .
  held                         1      2    -1       .          .            .         -1            .

Returns credited elsewhere  returned by them  returned for them
  North                                    0                  1

Lost kegs     shipped  days out
  K1       2026-03-31       183

Deposits                    kegs  amount
  charged                      2   60.00
  released                     0    0.00
  owed                         2   60.00
    on kegs still out          1   30.00
    forfeited on lost kegs     1   30.00
