distributor,from,to,received,returned,held
North,2026-01-01,2026-03-31,4,2,2
North,2026-04-01,2026-09-30,0,0,0
South,2026-01-01,2026-03-31,1,1,0
South,2026-04-01,2026-09-30,2,1,1
