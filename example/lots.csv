time,event,lot,from,tank
2026-11-03 06:00,harvest,A,North Cove,
2026-11-03 06:30,harvest,B,East Bar,
2026-11-03 07:00,harvest,S,South Flats,
2026-11-03 08:00,split,C,B,
2026-11-03 09:00,enter,C,,T2
2026-11-03 09:00,enter,S,,T2
