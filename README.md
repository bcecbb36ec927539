# Harvest Closure Lot Tracer

Tells an oyster dealer which lots are fit to ship. It follows each lot from its bed through splits,
merges and tanks, and reports it with its history as one of these:

- **cleared:** no closure reaches it, or it has been purified.
- **held:** it needs some unbroken hours of purification first.
- **barred:** a closure that purification can't remedy reaches it.

When a closure comes late, it also lists the shipments to recall.

## Running it

    stet release -o out/lot-tracer
    out/lot-tracer example/records.csv example/closures.csv --places example/places.csv --brief

```
LOT  VERDICT  TANK  NOTE
N1   cleared  -
E1   cleared  -
E2   -        -     merged into M1
N2   held     -     needs 44 h of purification
S1   barred   T2
E3   -        -     merged into M1
M1   barred   -
M2   barred   -

2 cleared, 1 held, 3 barred
```

Without `--brief`, each lot's own history follows, as in [example/report.txt](example/report.txt).
To trace one lot back to its own harvests, and to those of the tank mates that made its restriction
stricter, name it:

    out/lot-tracer example/records.csv example/closures.csv --places example/places.csv --lot M2

Other tank mates aren't traced, so this isn't a list of every closure that the lot was exposed to.

A lot that has ended is left out of the report, and so are those that were merged into it. `--lot`
still traces them.

It exits with 0 after a report, whatever the verdicts, with 1 for a mistake in a file or an unknown
lot, with 2 if it can't start or read a file, and with 3 if it can't write the report. It saves
nothing, so to enter a closure late, add its row and run it again.

## A recall, from start to end

Record each shipment as it leaves, and end a lot when nothing is left of it, as
[example/sales.csv](example/sales.csv) does:

```
time,event,lot,from,tank,customer,amount
2026-11-03 06:00,harvest,A,North Cove,,,
2026-11-03 06:30,harvest,B,East Bar,,,
2026-11-03 07:00,harvest,S,South Flats,,,
2026-11-03 09:00,ship,B,,,Anchor Inn,5 bags
2026-11-03 10:00,ship,A,,,Pier 9,3 bags
2026-11-03 11:00,start,,,T1,,
2026-11-03 11:00,enter,A,,T1,,
2026-11-04 12:00,ship,A,,T1,Anchor Inn,
2026-11-05 08:00,ship,A,,T1,Anchor Inn,2 bags
2026-11-06 09:00,merge,M,B;S,,,
2026-11-06 12:00,ship,M,,,Pier 9,1 bag
2026-11-06 13:00,end,M,,,,
```

Word then comes that two of those beds were closed. Add the closures to their file:

```
bed,from,through,purify_hours,reason
North Cove,2026-11-02,2026-11-06,44,heavy rain
South Flats,2026-11-03,,,a fuel spill
```

The usual report now says so, straight after its totals:

    out/lot-tracer example/sales.csv example/closures.csv --places example/places.csv --brief

```
LOT  VERDICT  TANK  NOTE
A    cleared  T1

1 cleared, 0 held, 0 barred
Shipments to recall: 3. List them with --recall.
```

List them, and phone each customer:

    out/lot-tracer example/sales.csv example/closures.csv --places example/places.csv --recall --brief

```
CUSTOMER    SHIPPED               LOT  VERDICT  AMOUNT
Pier 9      2026-11-03 10:00 UTC  A    held     3 bags
Pier 9      2026-11-06 12:00 UTC  M    barred   1 bag
Anchor Inn  2026-11-04 12:00 UTC  A    held     -

3 of 5 shipments to recall
```

A shipment is listed if it was held or barred when it left, whatever became of its lot afterward. It
has the verdict of a part that's split off at that row and at once leaves any tank. So A is cleared
today, but the two shipments that left before it had its 44 hours are recalled.

Without `--brief`, each is then traced back to its harvest and closure, as in
[example/recall.txt](example/recall.txt). Giving `--lot` too is refused, with exit code 2.

**A shipment that was never recorded can't be listed.**

## The files

All are CSV in UTF-8, with a header. Other columns are ignored, but two columns with one heading are
refused, even unused ones.

Capitals and extra spaces in names don't matter, and nor does the style of an apostrophe, a
quotation mark or a dash. `I`, `i`, `İ` and `ı` count as one letter, but other accents matter, so
keep them in capitals too. A name is refused unless it has a letter or a digit, in any alphabet, so
write it out in place of a ditto mark.

Times look like `2026-11-02 06:00`, in this computer's time zone (or the one in `TZ`) unless they
end in an offset such as `-05:00`. Write one time, not a span: an offset below `-12:00` or above
`+14:00` is refused.

**Records** have the columns `time,event,lot,from,tank`, and may have `customer` and `amount`. Rows
may be in any order, but those with the same time happen in the order that they're written.

| event | lot | from | tank | What happened |
|-|-|-|-|-|
| `harvest` | a new lot | a bed | | |
| `split` | a new lot | a lot | | Part was split off. The rest keeps its name. |
| `merge` | a new lot, or one of those merged | lots, as `A;B` | | The others cease to exist. |
| `enter`, `leave` | a lot | | a tank | |
| `start` | | | a tank | The tank began running on clean water. |
| `stop` | | | a tank | It stopped, or its water was no longer clean. |
| `check` | | | a tank | It was still running. |
| `ship` | a lot | | its tank, if any | Part went to a customer. The rest stays. |
| `end` | a lot | | its tank, if any | Nothing is left of it. In a tank, this is a `leave` too. |
| `return` | a lot | | its tank, if any | A customer sent some back, and they went into the lot. |

A `ship` or a `return` names its `customer`, and may give an `amount` in any words. On other rows
the customer has to be blank, and the amount is ignored. An `end` isn't a shipment, so if the last
of a lot is sold, write a `ship` and then an `end`.

A `return` is refused unless that customer had an earlier shipment from the lot, and the lot hasn't
ended or been merged away. After a merge, name the merged lot: for a return, its shipments include
those of every lot that has been merged into it, directly or not. A part that's split off takes over
no shipments.

A return doesn't cancel a shipment, which is still counted and recalled under the name that it left
with. **Oysters come back with the restriction that they left with,** and since the row doesn't say
which shipment they're from, it counts as the strictest of the lot's shipments to that customer.
They act like a lot that enters the tank, if any, and is then merged into this one:

- If they left held, the lot is held again, even if it has been purified since. So are its tank
  mates, and the tank's clock restarts.
- If they left cleared, they restrict nothing. But a lot that's partway through a purification needs
  its full hours from then, since they haven't had them. So does one that has finished its hours,
  but is still waiting for a tank mate.

A stay only purifies between a `start` and a `stop`, and only up to the latest row that names the
tank. So to clear lots that are still in a tank, add a `check`.

A tank never clears while new lots keep overlapping, since each is held by those before it and needs
the full hours itself. Let them all finish, or empty the tank, before adding more.

**Closures** have the columns `bed,from,through,purify_hours`, and may have a `reason`. `from` and
`through` are dates or times, and both are included. Leave `through` blank while the bed is still
closed. `purify_hours` is a whole number, or blank if purification can't remedy the closure.

A `through` at 00:00 is refused, whatever its seconds or offset, since a spreadsheet may save a
whole day that way. Write the last closed day alone, or with 23:59.

**Places** have the columns `kind,name`, where the kind is `bed` or `tank`. This list is optional,
but **give it on every run,** by `--places FILE`. A record or a closure is then refused unless its
bed is listed as a bed, or its tank as a tank, and the report has no warnings about spelling. List
each place under one name only, since two listed names are taken for two places.

## What can slip through

Each of these can show restricted oysters as cleared, or keep a shipment off the recall list.

- **Without a list of places, a bed or a tank that's written another way is taken for another one.**
  A harvest from `N. Cove` escapes a closure of `North Cove`, and a lot in `T01` shares no water
  with a barred one in `T1`. There's a warning only if a closed bed has no harvest at all, or if the
  two names differ just by spacing, punctuation or one letter of a word that has three or more.
- **So is a customer who's spelled two ways,** with no warning, even with a list. A return from
  `Pier9` doesn't bring back the restriction of a shipment to `Pier 9`.
- **Dates, and times without an offset, are read in this computer's time zone.** So set `TZ` to the
  beds' time zone, or write every record and closure with times and offsets. One mix-up is caught:
  a harvest with an offset (`Z` is one) is refused if a closure of its bed misses it, but would cover
  it when read at that offset. That's no help if the harvest has no offset, or one that isn't the
  beds'. On a computer set to UTC, a harvest on the Pacific evening of November 6 that's written as
  `2026-11-07 02:00Z` still escapes a closure through `2026-11-06`. If a harvest is refused though
  `TZ` is right, write the closure with times and offsets.
- **The wrong `TZ` can miscount hours** across a change of the clocks. Name a zone, as in
  `TZ=America/New_York`, and not an offset: `TZ=UTC-8` means eight hours *ahead* of UTC.
- **A span that could be a real offset is still read as one.** `04:00-05:00` is 09:00 in UTC.
- **A year that's mistyped into the past is accepted.** A `2025` harvest escapes a 2026 closure.
- **Sorting can reorder rows with the same time.** Newest first, a shipment may come before the
  merge that restricted it. Keep such rows in the order that they happened.
- **A tank is taken to be drained and refilled whenever it's emptied, however briefly.** A good lot
  stays cleared even if it enters in the minute that a barred one left, so change the water.
- **A return is taken to be the lot's own oysters, as they left.** If they really came from another
  lot, or shared water with others at the customer's, no restriction from those is carried back.
- **A file that was cut short may not be noticed.** It's accepted if its last row can still be read,
  even if `44` hours became `4`. A closures file with only its header clears every lot.

[NOTES.md](NOTES.md) has the choices that were made where the specification is silent.

## What's proved, and what's only tested

The proofs begin with the records and closures as they were read from the files, and end with the
cells of the report. They hold for any number of records, but say nothing of a run that crashes.
They take a bed, a tank or a customer that's spelled two ways, such as `Pier 9` and `Pier9`, for two.

**Proved of the whole replay** ([src/replay.stet](src/replay.stet)):

- Records are applied in order of time. They're accepted if each could have followed those before
  it, and otherwise they're refused at the first that couldn't.
- Each lot's verdict is exactly the strictest of the restrictions that it still carries, and it's
  cleared if it carries none. A restriction begins with a harvest during a closure, and goes along
  with every split, every merge and every shared tank. A return brings back each one that its
  customer's shipments left with, from that lot or from any that has been merged into it.
- A lot stops carrying a restriction just when a record of its tank shows that it has had the full
  hours in clean water, with no break and no restricted oysters joining, and it either leaves then
  or every lot that stays has had those hours too. A bar is never lifted.
- Each `ship` record gives one shipment. Its verdict is the strictest restriction that its lot
  carried at that row, apart from those whose full hours the lot had had by then.

**Proved again in simpler terms,** in case those rules are themselves wrong
([src/replay_harms.stet](src/replay_harms.stet)):

- Every lot that's descended from a barred harvest is barred. None that's descended from a held
  harvest is eased, unless some tank is on record as running at least the closure's hours later.
- Entering another closure, or making one longer, never eases any lot.
- No lot is restricted unless something was harvested during a closure with that restriction.
  Nor is any shipment.
- Every shipment with oysters from a barred harvest is barred. One with oysters from a held harvest
  is held or barred, unless it left at least the closure's hours after the harvest.
- No later record changes a shipment's verdict, so no later return takes it off the recall list. A
  closure that's entered late can still change it.
- A return is accepted only from a customer who had an earlier shipment from that lot, or from one
  that has since been merged into it, directly or not.
- If any of those shipments was barred, so is every lot and shipment with the returned oysters in
  it. If one was held, they're held or barred until at least its hours after the return.

**Proved of the files and the report:**

- A file that's accepted gives as many records or closures as the CSV reader found rows, and no
  record is in the future. That the reader finds every row is only tested.
- A name is remembered as a bed, a tank, a lot or a customer only if it has a letter or a digit.
  Which characters count, and that any other name gets its file refused, are only tested.
- No report is printed if a file is refused.
- With a list of places, no report is printed if a record or a closure that was read names a bed or
  a tank that isn't on it. The list has just the names in its rows, each as the kind that's given.
- No verdict is given if a closure of a harvest's bed misses it, but would cover it at the harvest's
  offset. Finding that offset, and reading the closure at it, are only tested.
- The summary's table has a row for each lot that it's given, with that lot's name and verdict. The
  line of totals, and the verdict above each history, are right for the lots that they're given too.
- The recall's table has one row for each shipment that was held or barred, and no other, with that
  shipment's customer, lot and verdict.

**Only tested:**

- Reading CSV, what each cell means, time zones, and that rows with the same time keep their order.
- Refusing a `through` at 00:00, or an offset that no clock has.
- Matching names, in capitals or not, and the warnings about misspellings.
- That a list with every bed and tank on it changes nothing in the report but those warnings.
- Which lots are reported, putting those parts together and printing them, the summary's tank and
  note columns, the histories with their reasons and hours, the words of each refusal and the exit
  codes.
- The recall's order, times, amounts, count and explanations, the usual report's count of shipments
  to recall, that entering another closure never eases a shipment, and that a return never eases a
  shipment that leaves after it.
- That it doesn't crash.

The tests compare the printed summary, headings and recall with an hour-by-hour model on random
records, and add made-up rows to see that just the impossible ones are refused. They also put a
`split` and a `leave` in place of each shipment, and compare the verdicts and traces. One runs the
built program on 136,000 records, again with 50,000 shipments, and again with as many returns, both
to one lot and through 50,000 merges. Each run takes a second or two.
