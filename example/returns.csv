time,event,lot,from,tank,customer,amount
2026-11-03 06:00,harvest,A,North Cove,,,
2026-11-03 10:00,ship,A,,,Pier 9,3 bags
2026-11-03 11:00,start,,,T1,,
2026-11-03 11:00,enter,A,,T1,,
2026-11-05 08:00,leave,A,,T1,,
2026-11-05 10:00,return,A,,,Pier 9,1 bag
