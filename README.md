# Harvest Closure Lot Tracer

Tells an oyster dealer which lots are fit to ship. It follows each lot from its bed through splits,
merges and tanks, and reports it with its history as one of these:

- **cleared:** no closure reaches it, or it has been purified.
- **held:** it needs some unbroken hours of purification first.
- **barred:** a closure that purification can't remedy reaches it.

## Running it

    stet release -o out/lot-tracer
    out/lot-tracer example/records.csv example/closures.csv --brief

```
LOT  VERDICT  TANK  NOTE
N1   cleared  -
E1   cleared  -
E2   -        -     merged into M1
N2   held     -     needs 44 h of purification
S1   barred   T2
E3   -        -     merged into M1
M1   barred   -
M2   barred   -

2 cleared, 1 held, 3 barred
```

Without `--brief`, each lot's own history follows, as in [example/report.txt](example/report.txt).
To trace one lot back through its parents and tank mates to each harvest, name it:

    out/lot-tracer example/records.csv example/closures.csv --lot M2

It exits with 0 after a report, whatever the verdicts, with 1 for a mistake in a file or an unknown
lot, with 2 if it can't start or read a file, and with 3 if it can't write the report. It saves
nothing, so to enter a closure late, add its row and run it again.

## The files

Both are CSV in UTF-8, with a header. Other columns are ignored. Capitals and extra spaces in names
don't matter, and nor does the style of an apostrophe, a quotation mark or a dash. Times look like
`2026-11-02 06:00`, in this computer's time zone (or the one in `TZ`) unless they end in an offset
such as `-05:00`.

**Records** have the columns `time,event,lot,from,tank`. Rows may be in any order, but those with
the same time happen in the order that they're written.

| event | lot | from | tank | What happened |
|-|-|-|-|-|
| `harvest` | a new lot | a bed | | |
| `split` | a new lot | a lot | | Part was split off. The rest keeps its name. |
| `merge` | a new lot, or one of those merged | lots, as `A;B` | | The others cease to exist. |
| `enter`, `leave` | a lot | | a tank | |
| `start` | | | a tank | The tank began running on clean water. |
| `stop` | | | a tank | It stopped, or its water was no longer clean. |
| `check` | | | a tank | It was still running. |

A stay only purifies between a `start` and a `stop`, and only up to the latest row that names the
tank. So to clear lots that are still in a tank, add a `check`.

**Closures** have the columns `bed,from,through,purify_hours`, and may have a `reason`. `from` and
`through` are dates or times, and both are included. Leave `through` blank while the bed is still
closed. `purify_hours` is a whole number, or blank if purification can't remedy the closure.

[NOTES.md](NOTES.md) has the choices that were made where the specification is silent.

## What's proved, and what's only tested

These are proved of each record that's accepted, whatever came before it:

- A harvest gets the strictest of its bed's closures that are in force at the time.
- A merged lot is at least as restricted as each of its sources, and a part as its parent. When a
  lot enters a tank, every lot there ends up with the same restriction, which is no less than the
  newcomer's.
- A barred lot stays barred, and so is any lot that it's merged into.
- A held lot's restriction is only eased by a record of its tank, and only if its clock shows the
  full hours by then. A lot that leaves with its full hours is cleared.
- A lot's clock doesn't run outside a tank or after a `stop`. It starts again when the lot enters,
  when the tank starts and when restricted oysters join, and a split or a merge never gains hours.
- A lot only gains a restriction from a closure of its bed, from a lot that it was split or merged
  from, or from a tank that it's in.

The rest is only tested: reading the files, matching names, time zones, putting the records in
order, which records are refused, and everything that's printed. The tests compare the verdicts
with an hour-by-hour model on random records, and check that one more closure never eases a lot.
One runs the built program on 136,000 records, which takes about a second.
