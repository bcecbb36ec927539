time,event,lot,from,tank,customer,amount
2026-11-03 06:00,harvest,A,North Cove,,,
2026-11-03 06:30,harvest,B,East Bar,,,
2026-11-03 07:00,harvest,S,South Flats,,,
2026-11-03 09:00,ship,B,,,Anchor Inn,5 bags
2026-11-03 10:00,ship,A,,,Pier 9,3 bags
2026-11-03 11:00,start,,,T1,,
2026-11-03 11:00,enter,A,,T1,,
2026-11-04 12:00,ship,A,,T1,Anchor Inn,
2026-11-05 08:00,ship,A,,T1,Anchor Inn,2 bags
2026-11-06 09:00,merge,M,B;S,,,
2026-11-06 12:00,ship,M,,,Pier 9,1 bag
2026-11-06 13:00,end,M,,,,
