from,distributor,deposit,lost_fee
2026-01-01,,30,90
2026-03-01,South,25.50,80
