# Harvest Closure Lot Tracer

This command tells an oyster dealer which batches of oysters, or lots, are fit to ship. It reads the
dealer's records and the closures of growing beds, follows each lot from its bed through splits,
merges and tanks, and gives it one of three verdicts:

- A lot is **cleared** if no closure reaches it, or if it has been purified.
- A lot is **held** if it first needs some unbroken hours of purification in clean water.
- A lot is **barred** if it's reached by a closure that purification can't remedy.

Lots that merge or share a tank take on the strictest restriction among them, and pass it to all
that's later split off. When a closure comes late, the command also lists the shipments to recall.

## A first example

The command reads three CSV files. The records, in [example/lots.csv](example/lots.csv), say that
three lots were harvested, and that a part of B then shared a tank with S:

```
time,event,lot,from,tank
2026-11-03 06:00,harvest,A,North Cove,
2026-11-03 06:30,harvest,B,East Bar,
2026-11-03 07:00,harvest,S,South Flats,
2026-11-03 08:00,split,C,B,
2026-11-03 09:00,enter,C,,T2
2026-11-03 09:00,enter,S,,T2
```

The closures, in [example/closures.csv](example/closures.csv), say that oysters from North Cove need
44 hours of purification, and that nothing can remedy those from South Flats:

```
bed,from,through,purify_hours,reason
North Cove,2026-11-02,2026-11-06,44,heavy rain
South Flats,2026-11-03,,,a fuel spill
```

The list of places, in [example/places.csv](example/places.csv), names every bed and tank, so that a
misspelled one is refused:

```
kind,name
bed,North Cove
bed,East Bar
bed,South Flats
tank,T1
tank,T2
```

Build the command once, from this folder:

    stet release -o out/lot-tracer

Then run it. These examples set `TZ` to UTC, so that they come out the same on any computer. For
your own files, set it to the beds' time zone, as in `TZ=America/New_York`.

    TZ=UTC out/lot-tracer example/lots.csv example/closures.csv --places example/places.csv --brief

```
LOT  VERDICT  TANK  NOTE
A    held     -     needs 44 h of purification
B    cleared  -
S    barred   T2
C    barred   T2

1 cleared, 1 held, 2 barred
```

C came from an open bed, but it's barred. To see why, name it with `--lot`:

    TZ=UTC out/lot-tracer example/lots.csv example/closures.csv --places example/places.csv --lot C

```
LOT  VERDICT  TANK  NOTE
C    barred   T2

0 cleared, 0 held, 1 barred

C is barred, because lot S was harvested from South Flats, closed since 2026-11-03 for a fuel spill (closures line 3).
  2026-11-03 06:30 UTC  line 3  B  cleared  harvested from East Bar, open
  2026-11-03 07:00 UTC  line 4  S  barred   harvested from South Flats, closed since 2026-11-03 for a fuel spill (closures line 3)
  2026-11-03 08:00 UTC  line 5  C  cleared  split off from B
  2026-11-03 09:00 UTC  line 6  C  cleared  entered tank T2 for wet storage
  2026-11-03 09:00 UTC  line 7  S  barred   entered tank T2 for wet storage
  2026-11-03 09:00 UTC  line 7  C  barred   restricted lot S joined it in tank T2, and passed on its restriction
```

That traces the lot back to its own harvests, and to those of the tank mates that made its
restriction stricter. Other tank mates aren't traced, so it isn't a list of every closure that the
lot was exposed to.

With neither option, the table is followed by each lot's own history.
[example/report.txt](example/report.txt) shows that for the longer
[example/records.csv](example/records.csv). A lot that has ended is left out of the report, and so
are those that were merged into it, but `--lot` still traces them.

The command saves nothing, so to enter a closure late, add its row and run it again. It exits with 0
after a report, whatever the verdicts, with 1 for a mistake in a file or an unknown lot, with 2 if
it can't start or read a file, and with 3 if it can't write the report.

## Recalling shipments

Record each shipment as it leaves, and end a lot when nothing is left of it, as
[example/sales.csv](example/sales.csv) does. **A shipment that was never recorded can't be listed.**

```
time,event,lot,from,tank,customer,amount
2026-11-03 06:00,harvest,A,North Cove,,,
2026-11-03 06:30,harvest,B,East Bar,,,
2026-11-03 07:00,harvest,S,South Flats,,,
2026-11-03 09:00,ship,B,,,Anchor Inn,5 bags
2026-11-03 10:00,ship,A,,,Pier 9,3 bags
2026-11-03 11:00,start,,,T1,,
2026-11-03 11:00,enter,A,,T1,,
2026-11-04 12:00,ship,A,,T1,Anchor Inn,
2026-11-05 08:00,ship,A,,T1,Anchor Inn,2 bags
2026-11-06 09:00,merge,M,B;S,,,
2026-11-06 12:00,ship,M,,,Pier 9,1 bag
2026-11-06 13:00,end,M,,,,
```

Suppose that word of the two closures comes only now. Once they're in their file, the usual report
counts the shipments to recall:

    TZ=UTC out/lot-tracer example/sales.csv example/closures.csv --places example/places.csv --brief

```
LOT  VERDICT  TANK  NOTE
A    cleared  T1

1 cleared, 0 held, 0 barred
Shipments to recall: 3. List them with --recall.
```

List them, and phone each customer:

    TZ=UTC out/lot-tracer example/sales.csv example/closures.csv --places example/places.csv --recall --brief

```
CUSTOMER    SHIPPED               LOT  VERDICT  AMOUNT
Pier 9      2026-11-03 10:00 UTC  A    held     3 bags
Pier 9      2026-11-06 12:00 UTC  M    barred   1 bag
Anchor Inn  2026-11-04 12:00 UTC  A    held     -

3 of 5 shipments to recall
```

A shipment is listed if it was held or barred when it left, whatever became of its lot afterward. It
has the verdict of a part that's split off at that row and at once leaves any tank. So A is cleared
today, but the two shipments that left before it had its 44 hours are recalled.

Without `--brief`, each is then traced back to its harvest and closure, as in
[example/recall.txt](example/recall.txt). Giving `--lot` too is refused, with exit code 2.

## Taking oysters back

When a customer sends oysters back, write a `return`. In [example/returns.csv](example/returns.csv),
part of A leaves while it's held, the rest is purified, and then a bag comes back:

```
time,event,lot,from,tank,customer,amount
2026-11-03 06:00,harvest,A,North Cove,,,
2026-11-03 10:00,ship,A,,,Pier 9,3 bags
2026-11-03 11:00,start,,,T1,,
2026-11-03 11:00,enter,A,,T1,,
2026-11-05 08:00,leave,A,,T1,,
2026-11-05 10:00,return,A,,,Pier 9,1 bag
```

**Oysters come back with the restriction that they left with,** so A is held again:

    TZ=UTC out/lot-tracer example/returns.csv example/closures.csv --places example/places.csv

```
LOT  VERDICT  TANK  NOTE
A    held     -     needs 44 h of purification

0 cleared, 1 held, 0 barred
Shipments to recall: 1. List them with --recall.

A is held, because lot A was harvested from North Cove, closed 2026-11-02 through 2026-11-06 for heavy rain (closures line 2).
It needs 44 h of purification.
  2026-11-03 06:00 UTC  line 2  held 44 h  harvested from North Cove, closed 2026-11-02 through 2026-11-06 for heavy rain (closures line 2)
  2026-11-03 10:00 UTC  line 3  held 44 h  shipped 3 bags to Pier 9 (held)
  2026-11-03 11:00 UTC  line 5  held 44 h  entered tank T1 on clean water
  2026-11-05 08:00 UTC  line 6  cleared    purified by 45 h unbroken in tank T1, of the 44 h needed
  2026-11-05 08:00 UTC  line 6  cleared    left tank T1
  2026-11-05 10:00 UTC  line 7  held 44 h  Pier 9 returned 1 bag, counted as held like the shipment on line 3
```

A return is refused unless that customer had an earlier shipment from the lot, and the lot hasn't
ended or been merged away. After a merge, name the merged lot: for a return, its shipments include
those of every lot that has been merged into it, directly or not. A part that's split off takes over
no shipments.

The row doesn't say which shipment the oysters are from, so it counts as the strictest of the lot's
shipments to that customer. It doesn't cancel that shipment, which is still counted and recalled
under the name that it left with.

## Purification

A held lot is cleared only once the records show that it has spent its full hours in a tank that was
running on clean water. Nothing clears a barred lot.

- **Hours count only after a `start`.** Any other stay in a tank is just wet storage. If a tank
  always runs on clean water, write one `start` for it.
- **They count only up to the latest row that names the tank,** since time passing doesn't show that
  it ran. So to clear lots that are still in a tank, add a `check`.
- **They have to be unbroken.** A `stop` that comes too soon loses the hours so far, and the tank's
  clock restarts whenever restricted oysters join it.
- **All the lots in a tank have the strictest restriction among them.** Of two held lots, the one
  that needs more hours is the stricter, and their hours are never added together. Lots share water
  only while they're in the tank together. If one leaves at the very time that another enters, they
  share it only if the entry is written first.
- **A cleared lot that joins partway becomes held, and needs the full hours itself.** It doesn't
  restart the others' clock.
- **A lot that has had its hours is cleared if it leaves the running tank,** and so is a shipment
  from it. If it stays, it's held until all its tank mates have finished or left. If the tank stops
  or its clock restarts before that, it needs its full hours again. So take out the finished lot, or
  the newcomer, before stopping the tank.
- **A part that's split off in a tank stays there, with its parent's hours.** A merged lot has the
  hours of whichever lot came last.
- **Returned oysters act like a lot that enters the tank, and is then merged into theirs.** If they
  left restricted, the lot and its tank mates take that on, and the tank's clock restarts. If they
  left cleared, they restrict nothing, but they haven't had the hours. So a lot that's still held
  needs its full hours from then, even if it was only waiting for a tank mate.

A tank never clears while new lots keep overlapping, since each is held by those before it and needs
the full hours itself. Let them all finish, or empty the tank, before adding more.

## The files

All three files are CSV in UTF-8, with a header. Other columns are ignored, but two columns with one
heading are refused, even unused ones.

Capitals and extra spaces in names don't matter, and nor does the style of an apostrophe, a
quotation mark or a dash. `I`, `i`, `İ` and `ı` count as one letter, but other accents matter, so
keep them in capitals too. A name is refused unless it has a letter or a digit, in any alphabet, so
write it out in place of a ditto mark.

Times look like `2026-11-02 06:00`, in this computer's time zone (or the one in `TZ`) unless they
end in an offset such as `-05:00`. Write one time, not a span: an offset below `-12:00` or above
`+14:00` is refused.

**Records** have the columns `time,event,lot,from,tank`, and may have `customer` and `amount`. Rows
may be in any order, but those with the same time happen in the order that they're written.

| event | lot | from | tank | What happened |
|-|-|-|-|-|
| `harvest` | a new lot | a bed | | |
| `split` | a new lot | a lot | | Part was split off. The rest keeps its name. |
| `merge` | a new lot, or one of those merged | lots, as `A;B` | | The others cease to exist. |
| `enter`, `leave` | a lot | | a tank | |
| `start` | | | a tank | The tank began running on clean water. |
| `stop` | | | a tank | It stopped, or its water was no longer clean. |
| `check` | | | a tank | It was still running. |
| `ship` | a lot | | its tank, if any | Part went to a customer. The rest stays. |
| `end` | a lot | | its tank, if any | Nothing is left of it. In a tank, this is a `leave` too. |
| `return` | a lot | | its tank, if any | A customer sent some back, and they went into the lot. |

A `ship` or a `return` names its `customer`, and may give an `amount` in any words. On other rows
the customer has to be blank, and the amount is ignored. An `end` isn't a shipment, so if the last
of a lot is sold, write a `ship` and then an `end`.

**Closures** have the columns `bed,from,through,purify_hours`, and may have a `reason`. `from` and
`through` are dates or times, and both are included, so a bed is closed for the whole of its last
date. Leave `through` blank while the bed is still closed. `purify_hours` is a whole number, or
blank if purification can't remedy the closure.

A `through` at 00:00 is refused, whatever its seconds or offset, since a spreadsheet may save a
whole day that way. Write the last closed day alone, or with 23:59.

**Places** have the columns `kind,name`, where the kind is `bed` or `tank`. This list is optional,
but **give it on every run,** by `--places FILE`. A record or a closure is then refused unless its
bed is listed as a bed, or its tank as a tank, and the report has no warnings about spelling. List
each place under one name only, since two listed names are taken for two places.

## What can slip through

Each of these can show restricted oysters as cleared, or keep a shipment off the recall list.

- **Without a list of places, a bed or a tank that's written another way is taken for another one.**
  A harvest from `N. Cove` escapes a closure of `North Cove`, and a lot in `T01` shares no water
  with a barred one in `T1`. There's a warning only if a closed bed has no harvest at all, or if the
  two names differ just by spacing, punctuation or one letter of a word that has three or more.
- **So is a customer who's spelled two ways,** with no warning, even with a list. A return from
  `Pier9` doesn't bring back the restriction of a shipment to `Pier 9`.
- **Dates, and times without an offset, are read in this computer's time zone.** So set `TZ` to the
  beds' time zone, or write every record and closure with times and offsets. One mix-up is caught: a
  harvest with an offset (`Z` is one) is refused if a closure of its bed misses it, but would cover
  it when read at that offset. That's no help if the harvest has no offset, or one that isn't the
  beds'. On a computer set to UTC, a harvest on the Pacific evening of November 6 that's written as
  `2026-11-07 02:00Z` still escapes a closure through `2026-11-06`. If a harvest is refused though
  `TZ` is right, write the closure with times and offsets.
- **The wrong `TZ` can miscount hours** across a change of the clocks. Name a zone, as in
  `TZ=America/New_York`, and not an offset: `TZ=UTC-8` means eight hours *ahead* of UTC.
- **A span that could be a real offset is still read as one.** `04:00-05:00` is 09:00 in UTC.
- **A year that's mistyped into the past is accepted.** A `2025` harvest escapes a 2026 closure.
- **Sorting can reorder rows with the same time.** Newest first, a shipment may come before the
  merge that restricted it. Keep such rows in the order that they happened.
- **A tank is taken to be drained and refilled whenever it's emptied, however briefly.** A good lot
  stays cleared even if it enters in the minute that a barred one left, so change the water.
- **A return is taken to be the lot's own oysters, as they left.** If they really came from another
  lot, or shared water with others at the customer's, no restriction from those is carried back.
- **A file that was cut short may not be noticed.** It's accepted if its last row can still be read,
  even if `44` hours became `4`. A closures file with only its header clears every lot.

[NOTES.md](NOTES.md) has the rules that must always hold, and the finer ones that aren't given here.

## What's proved, and what's only tested

The proofs begin with the records and closures as they were read from the files, and end with the
cells of the report. They hold for any number of records, but say nothing of a run that crashes.
They take a bed, a tank or a customer that's spelled two ways, such as `Pier 9` and `Pier9`, for
two.

**The verdicts are proved** ([src/replay.stet](src/replay.stet)):

- Records are applied in order of time, and are refused just if one couldn't have followed those
  before it.
- A lot's verdict is exactly the strictest restriction that has reached it from a closed bed,
  through splits, merges, shared tanks and returns, and that it hasn't been purified of. A bar is
  never lifted.
- A lot is purified just when a record of its tank shows that it has had the full hours, unbroken
  and with no restricted oysters joining, and it either leaves then or every lot that stays has had
  those hours too.
- Each `ship` record gives one shipment. It has the strictest restriction that its lot had at that
  row, apart from those whose full hours the lot had had by then.

**Some harms are ruled out separately,** in case those rules are themselves wrong
([src/replay_harms.stet](src/replay_harms.stet)):

- Oysters that were harvested or returned barred bar every lot and shipment that they're in. If they
  were held, none of those is cleared until their hours have passed since then.
- No lot or shipment is restricted unless something was harvested during a closure with that
  restriction, and entering another closure never eases a lot.
- No later record changes a shipment's verdict, though a closure that's entered late can.
- A return is accepted only from a customer who had an earlier shipment from that lot, or from one
  that has since been merged into it.

**Parts of the reading and the reporting are proved:**

- A file that's accepted gives as many records or closures as the CSV reader found rows. No record
  is in the future, and no name is kept unless it has a letter or a digit.
- No report is printed if a file is refused, if a list of places lacks a bed or a tank that was
  read, or if a closure of a harvest's bed misses it, but would cover it at the harvest's offset.
- The summary's rows and totals, and the line above each history, have the right verdicts for the
  lots that they're given.
- The recall's table has one row for each shipment that was held or barred, and no other, with that
  shipment's customer, lot and verdict.

**The rest is only tested:**

- The reading of the files is tested. That includes finding every row, what each cell means, time
  zones and offsets, the order of rows with the same time, and the refusal of a `through` at 00:00
  or an offset that no clock has.
- The handling of names is tested. That includes which characters count as letters, the refusal of
  a name that has none, matching in capitals, the warnings about spelling, and that a full list of
  places changes nothing but those warnings.
- The rest of the report is tested. That includes which lots are reported, the summary's tanks and
  notes, the histories and their reasons, the recall's order, times, amounts and counts, the
  printing, the words of each refusal and the exit codes.
- Tests check that another closure never eases a shipment, that a return never eases one that leaves
  after it, and that the command doesn't crash.

The tests compare the printed reports with an hour-by-hour model on random records, and add made-up
rows to see that just the impossible ones are refused. They run each example on this page too. A
script runs the built program on 136,000 records, and again with 50,000 shipments and as many
returns. Each run takes a second or two.

## Working on the code

Check a change with `stet prove --thorough`, and then `stet test --thorough --scripts`. The code is
in src/, and a run goes through it in this order:

1. `main` reads the files, and `tracing` has the `_file` modules turn them into records and
   closures.
2. `replay` applies each record to the `stock`, which decides the verdicts. Its rules are listed in
   `stock_terms`.
3. Meanwhile the `narrator` watches the stock, and adds notes to the `history`. Their text comes
   from `note_words`.
4. `selection` chooses the lots, `lineage` picks out their notes, and `report` words the result.

A rule's tests are in the `.tests` file that's named for its subject, such as `names`, `times` or
`returns`. Their shared helpers are in `fixtures.tests` and `commands.tests`, and the model is in
`stories.tests`.
