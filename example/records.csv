time,event,lot,from,tank
2026-11-02 06:00,harvest,N1,North Cove,
2026-11-02 07:00,harvest,E1,East Bar,
2026-11-02 08:00,split,E2,E1,
2026-11-02 09:00,start,,,T1
2026-11-02 09:00,enter,N1,,T1
2026-11-03 06:00,harvest,N2,North Cove,
2026-11-03 07:00,harvest,S1,South Flats,
2026-11-03 09:00,enter,N2,,T1
2026-11-03 10:00,enter,E2,,T2
2026-11-03 11:00,enter,S1,,T2
2026-11-04 08:00,leave,E2,,T2
2026-11-04 09:00,harvest,E3,East Bar,
2026-11-04 10:00,merge,M1,E2;E3,
2026-11-04 11:00,split,M2,M1,
2026-11-04 15:00,leave,N2,,T1
2026-11-05 06:00,leave,N1,,T1
