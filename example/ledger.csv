distributor,date,kind,amount
North,2026-03-31,bill,60
South,2026-03-31,bill,55.50
North,2026-04-20,payment,60
