== North ==

2026-01-01 to 2026-03-31  stated  books  diff  timing  unscanned  long absent  elsewhere  unexplained
  received                     4      4     .       .          .            .          .            .
  returned                     2      2     .      +1          .            .         -1            .
  held                         2      2     .       .          .            .          .            .

2026-04-01 to 2026-09-30  stated  books  diff  timing  unscanned  long absent  elsewhere  unexplained
  received                     0      0     .       .          .            .          .            .
  returned                     0      1    -1      -1          .            .          .            .
  held                         0      1    -1       .          .           -1          .            .

== South ==

2026-01-01 to 2026-03-31  stated  books  diff  timing  unscanned  long absent  elsewhere  unexplained
  received                     1      2    -1      -1          .            .          .            .
  returned                     1      0    +1       .          .            .         +1            .
  held                         0      2    -2      -1          .            .         -1            .

2026-04-01 to 2026-09-30  stated  books  diff  timing  unscanned  long absent  elsewhere  unexplained
  received                     2      0    +2      +1          .            .          .           +1
  returned                     1      0    +1      +1          .            .          .            .
  held                         1      2    -1       .          .            .         -1            .
