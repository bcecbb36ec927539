# Harvest Closure Lot Tracer

Tells an oyster dealer which lots are fit to ship. It follows each lot from its bed through splits,
merges and tanks, and reports it with its history as one of these:

- **cleared:** no closure reaches it, or it has been purified.
- **held:** it needs some unbroken hours of purification first.
- **barred:** a closure that purification can't remedy reaches it.

## Running it

    stet release -o out/lot-tracer
    out/lot-tracer example/records.csv example/closures.csv --places example/places.csv --brief

```
LOT  VERDICT  TANK  NOTE
N1   cleared  -
E1   cleared  -
E2   -        -     merged into M1
N2   held     -     needs 44 h of purification
S1   barred   T2
E3   -        -     merged into M1
M1   barred   -
M2   barred   -

2 cleared, 1 held, 3 barred
```

Without `--brief`, each lot's own history follows, as in [example/report.txt](example/report.txt).
To trace one lot back to its own harvests, and to those of the tank mates that made its restriction
stricter, name it:

    out/lot-tracer example/records.csv example/closures.csv --places example/places.csv --lot M2

Other tank mates aren't traced, so this isn't a list of every closure that the lot was exposed to.

It exits with 0 after a report, whatever the verdicts, with 1 for a mistake in a file or an unknown
lot, with 2 if it can't start or read a file, and with 3 if it can't write the report. It saves
nothing, so to enter a closure late, add its row and run it again.

## The files

All are CSV in UTF-8, with a header. Other columns are ignored. Capitals and extra spaces in names
don't matter, and nor does the style of an apostrophe, a quotation mark or a dash. Times look like
`2026-11-02 06:00`, in this computer's time zone (or the one in `TZ`) unless they end in an offset
such as `-05:00`.

**Records** have the columns `time,event,lot,from,tank`. Rows may be in any order, but those with
the same time happen in the order that they're written.

| event | lot | from | tank | What happened |
|-|-|-|-|-|
| `harvest` | a new lot | a bed | | |
| `split` | a new lot | a lot | | Part was split off. The rest keeps its name. |
| `merge` | a new lot, or one of those merged | lots, as `A;B` | | The others cease to exist. |
| `enter`, `leave` | a lot | | a tank | |
| `start` | | | a tank | The tank began running on clean water. |
| `stop` | | | a tank | It stopped, or its water was no longer clean. |
| `check` | | | a tank | It was still running. |

A stay only purifies between a `start` and a `stop`, and only up to the latest row that names the
tank. So to clear lots that are still in a tank, add a `check`.

**Closures** have the columns `bed,from,through,purify_hours`, and may have a `reason`. `from` and
`through` are dates or times, and both are included. Leave `through` blank while the bed is still
closed. `purify_hours` is a whole number, or blank if purification can't remedy the closure.

**Places** have the columns `kind,name`, where the kind is `bed` or `tank`. This list is optional,
but **give it on every run,** by `--places FILE`. A record or a closure is then refused unless its
bed is listed as a bed, or its tank as a tank, and the report has no warnings about spelling. List
each place under one name only, since two listed names are taken for two places.

## What can slip through

Each of these can show restricted oysters as cleared.

- **Without a list of places, a bed or a tank that's written another way is taken for another one.**
  A harvest from `N. Cove` escapes a closure of `North Cove`, and a lot in `T01` shares no water
  with a barred one in `T1`. There's a warning only if a closed bed has no harvest at all, or if the
  two names differ just by spacing, punctuation or one letter of a word that has three or more.
- **Dates, and times without an offset, are read in this computer's time zone.** So set `TZ` to the
  beds' time zone, or write every record and closure with times and offsets. One mix-up is caught:
  a harvest with an offset (`Z` is one) is refused if a closure of its bed misses it, but would cover
  it when read at that offset. That's no help if the harvest has no offset, or one that isn't the
  beds'. On a computer set to UTC, a harvest on the Pacific evening of November 6 that's written as
  `2026-11-07 02:00Z` still escapes a closure through `2026-11-06`. If a harvest is refused though
  `TZ` is right, write the closure with times and offsets.
- **A tank is taken to be drained and refilled whenever it's emptied, however briefly.** A good lot
  stays cleared even if it enters in the minute that a barred one left, so change the water.
- **A file that was cut short may not be noticed.** It's accepted if its last row can still be read,
  even if `44` hours became `4`. A closures file with only its header clears every lot.

[NOTES.md](NOTES.md) has the choices that were made where the specification is silent.

## What's proved, and what's only tested

The proofs begin with the records and closures as they were read from the files, and end with the
cells of the report. They hold for any number of records, but say nothing of a run that crashes.

**Proved of the whole replay** ([src/replay.stet](src/replay.stet)):

- Records are applied in order of time. They're accepted if each could have followed those before
  it, and otherwise they're refused at the first that couldn't.
- Each lot's verdict is exactly the strictest of the restrictions that it still carries, and it's
  cleared if it carries none. A restriction begins with a harvest during a closure, and goes along
  with every split, every merge and every shared tank.
- A lot stops carrying a restriction just when a record of its tank shows that it has had the full
  hours in clean water, with no break and no restricted oysters joining, and it either leaves then
  or every lot that stays has had those hours too. A bar is never lifted.

**Proved again in simpler terms,** in case those rules are themselves wrong
([src/replay_harms.stet](src/replay_harms.stet)):

- Every lot that's descended from a barred harvest is barred. None that's descended from a held
  harvest is eased, unless some tank is on record as running at least the closure's hours later.
- Entering another closure, or making one longer, never eases any lot.
- No lot is restricted unless something was harvested during a closure with that restriction.

**Proved of the files and the report:**

- A file that's accepted gives as many records or closures as the CSV reader found rows, and no
  record is in the future. That the reader finds every row is only tested.
- No report is printed if a file is refused.
- With a list of places, no report is printed if a record or a closure that was read names a bed or
  a tank that isn't on it. The list has just the names in its rows, each as the kind that's given.
- No verdict is given if a closure of a harvest's bed misses it, but would cover it at the harvest's
  offset. Finding that offset, and reading the closure at it, are only tested.
- The summary's table has a row for each lot that it's given, with that lot's name and verdict. The
  line of totals, and the verdict above each history, are right for the lots that they're given too.

**Only tested:**

- Reading CSV, what each cell means, time zones, and that rows with the same time keep their order.
- Matching names, and the warnings about misspellings.
- That a list with every bed and tank on it changes nothing in the report but those warnings.
- Which lots are reported, putting those parts together and printing them, the summary's tank and
  note columns, the histories with their reasons and hours, the words of each refusal and the exit
  codes.
- That it doesn't crash.

The tests compare the printed summary and headings with an hour-by-hour model on random records,
and add made-up rows to see that just the impossible ones are refused. One runs the built program
on 136,000 records, which takes about a second.
