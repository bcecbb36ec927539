CUSTOMER    SHIPPED               LOT  VERDICT  AMOUNT
Pier 9      2026-11-03 10:00 UTC  A    held     3 bags
Pier 9      2026-11-06 12:00 UTC  M    barred   1 bag
Anchor Inn  2026-11-04 12:00 UTC  A    held     -

3 of 5 shipments to recall

The shipment from A to Pier 9 at 2026-11-03 10:00 UTC was held, because lot A was harvested from North Cove, closed 2026-11-02 through 2026-11-06 for heavy rain (closures line 2).
  2026-11-03 06:00 UTC  line 2  A  held 44 h  harvested from North Cove, closed 2026-11-02 through 2026-11-06 for heavy rain (closures line 2)
  2026-11-03 10:00 UTC  line 6  A  held 44 h  shipped 3 bags to Pier 9 (held)

The shipment from M to Pier 9 at 2026-11-06 12:00 UTC was barred, because lot S was harvested from South Flats, closed since 2026-11-03 for a fuel spill (closures line 3).
  2026-11-03 06:30 UTC  line 3   B  cleared  harvested from East Bar, open
  2026-11-03 07:00 UTC  line 4   S  barred   harvested from South Flats, closed since 2026-11-03 for a fuel spill (closures line 3)
  2026-11-06 09:00 UTC  line 11  M  barred   merged from B (cleared), S (barred)
  2026-11-06 12:00 UTC  line 12  M  barred   shipped 1 bag to Pier 9 (barred)

The shipment from A to Anchor Inn at 2026-11-04 12:00 UTC was held, because lot A was harvested from North Cove, closed 2026-11-02 through 2026-11-06 for heavy rain (closures line 2).
  2026-11-03 06:00 UTC  line 2  A  held 44 h  harvested from North Cove, closed 2026-11-02 through 2026-11-06 for heavy rain (closures line 2)
  2026-11-03 11:00 UTC  line 8  A  held 44 h  entered tank T1 on clean water
  2026-11-04 12:00 UTC  line 9  A  held 44 h  shipped a part to Anchor Inn (held), from tank T1 after 25 h, of the 44 h needed
