LOT  VERDICT  TANK  NOTE
N1   cleared  -
E1   cleared  -
E2   -        -     merged into M1
N2   held     -     needs 44 h of purification
S1   barred   T2
E3   -        -     merged into M1
M1   barred   -
M2   barred   -

2 cleared, 1 held, 3 barred

N1 is cleared.
  2026-11-02 06:00 UTC  line 2   held 44 h  harvested from North Cove, closed 2026-11-02 through 2026-11-06 for heavy rain (closures line 2)
  2026-11-02 09:00 UTC  line 6   held 44 h  entered tank T1 on clean water
  2026-11-03 09:00 UTC  line 9   held 44 h  restricted lot N2 joined it in tank T1, so the clock restarted
  2026-11-05 06:00 UTC  line 17  cleared    purified by 45 h unbroken in tank T1, of the 44 h needed
  2026-11-05 06:00 UTC  line 17  cleared    left tank T1

E1 is cleared.
  2026-11-02 07:00 UTC  line 3  cleared  harvested from East Bar, open

E2 was merged into M1.
  2026-11-02 08:00 UTC  line 4   cleared  split off from E1
  2026-11-03 10:00 UTC  line 10  cleared  entered tank T2 for wet storage
  2026-11-03 11:00 UTC  line 11  barred   restricted lot S1 joined it in tank T2, and passed on its restriction
  2026-11-04 08:00 UTC  line 12  barred   left tank T2
  2026-11-04 10:00 UTC  line 14  barred   merged into M1

N2 is held, because lot N2 was harvested from North Cove, closed 2026-11-02 through 2026-11-06 for heavy rain (closures line 2).
It needs 44 h of purification.
  2026-11-03 06:00 UTC  line 7   held 44 h  harvested from North Cove, closed 2026-11-02 through 2026-11-06 for heavy rain (closures line 2)
  2026-11-03 09:00 UTC  line 9   held 44 h  entered tank T1 on clean water
  2026-11-04 15:00 UTC  line 16  held 44 h  left tank T1 after 30 h, of the 44 h needed

S1 is barred, because lot S1 was harvested from South Flats, closed since 2026-11-03 for a fuel spill (closures line 3).
  2026-11-03 07:00 UTC  line 8   barred  harvested from South Flats, closed since 2026-11-03 for a fuel spill (closures line 3)
  2026-11-03 11:00 UTC  line 11  barred  entered tank T2 for wet storage

E3 was merged into M1.
  2026-11-04 09:00 UTC  line 13  cleared  harvested from East Bar, open
  2026-11-04 10:00 UTC  line 14  barred   merged into M1

M1 is barred, because lot S1 was harvested from South Flats, closed since 2026-11-03 for a fuel spill (closures line 3).
  2026-11-04 10:00 UTC  line 14  barred  merged from E2 (barred), E3 (cleared)

M2 is barred, because lot S1 was harvested from South Flats, closed since 2026-11-03 for a fuel spill (closures line 3).
  2026-11-04 11:00 UTC  line 15  barred  split off from M1
