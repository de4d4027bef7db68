serial,date,time,event,distributor
K1,2026-01-05,08:00,ship,North
K2,2026-01-05,08:01,ship,North
K3,2026-01-05,08:02,ship,North
K4,2026-01-05,08:03,ship,North
K5,2026-01-06,09:00,ship,South
K1,2026-02-10,14:00,return,North
K2,2026-02-20,15:00,return,South
K1,2026-03-30,06:00,fill,
K1,2026-03-31,16:00,ship,South
K3,2026-04-15,06:00,fill,
K5,2026-10-02,11:00,return,South
