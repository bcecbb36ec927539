# Harvest Closure Lot Tracer

Tells an oyster dealer which lots are fit to ship. It follows each lot from its bed through splits,
merges and tanks, and reports it with its history as one of these:

- **cleared:** no closure reaches it, or it has been purified.
- **held:** it needs some unbroken hours of purification first.
- **barred:** a closure that purification can't remedy reaches it.

## Running it

    stet release -o out/lot-tracer
    out/lot-tracer example/records.csv example/closures.csv --brief

```
LOT  VERDICT  TANK  NOTE
N1   cleared  -
E1   cleared  -
E2   -        -     merged into M1
N2   held     -     needs 44 h of purification
S1   barred   T2
E3   -        -     merged into M1
M1   barred   -
M2   barred   -

2 cleared, 1 held, 3 barred
```

Without `--brief`, each lot's own history follows, as in [example/report.txt](example/report.txt).
To trace one lot back to its own harvests, and to those of the tank mates that made its restriction
stricter, name it:

    out/lot-tracer example/records.csv example/closures.csv --lot M2

Other tank mates aren't traced, so this isn't a list of every closure that the lot was exposed to.

It exits with 0 after a report, whatever the verdicts, with 1 for a mistake in a file or an unknown
lot, with 2 if it can't start or read a file, and with 3 if it can't write the report. It saves
nothing, so to enter a closure late, add its row and run it again.

## The files

Both are CSV in UTF-8, with a header. Other columns are ignored. Capitals and extra spaces in names
don't matter, and nor does the style of an apostrophe, a quotation mark or a dash. Times look like
`2026-11-02 06:00`, in this computer's time zone (or the one in `TZ`) unless they end in an offset
such as `-05:00`.

**Records** have the columns `time,event,lot,from,tank`. Rows may be in any order, but those with
the same time happen in the order that they're written.

| event | lot | from | tank | What happened |
|-|-|-|-|-|
| `harvest` | a new lot | a bed | | |
| `split` | a new lot | a lot | | Part was split off. The rest keeps its name. |
| `merge` | a new lot, or one of those merged | lots, as `A;B` | | The others cease to exist. |
| `enter`, `leave` | a lot | | a tank | |
| `start` | | | a tank | The tank began running on clean water. |
| `stop` | | | a tank | It stopped, or its water was no longer clean. |
| `check` | | | a tank | It was still running. |

A stay only purifies between a `start` and a `stop`, and only up to the latest row that names the
tank. So to clear lots that are still in a tank, add a `check`.

**Closures** have the columns `bed,from,through,purify_hours`, and may have a `reason`. `from` and
`through` are dates or times, and both are included. Leave `through` blank while the bed is still
closed. `purify_hours` is a whole number, or blank if purification can't remedy the closure.

[NOTES.md](NOTES.md) has the choices that were made where the specification is silent.

## What's proved, and what's only tested

The proofs begin with the records and closures as they were read from the files, and end with the
cells of the report. They hold for any number of records, but say nothing of a run that crashes.

**Proved of the whole replay** ([src/replay.stet](src/replay.stet)):

- Records are applied in order of time. They're accepted if each could have followed those before
  it, and otherwise they're refused at the first that couldn't.
- Each lot's verdict is exactly the strictest of the restrictions that it still carries, and it's
  cleared if it carries none. A restriction begins with a harvest during a closure, and goes along
  with every split, every merge and every shared tank.
- A lot stops carrying a restriction just when a record of its tank shows that it has had the full
  hours in clean water, with no break and no restricted oysters joining, and it either leaves then
  or every lot that stays has had those hours too. A bar is never lifted.

**Proved again in simpler terms,** in case those rules are themselves wrong
([src/replay_harms.stet](src/replay_harms.stet)):

- Every lot that's descended from a barred harvest is barred. None that's descended from a held
  harvest is eased, unless some tank is on record as running at least the closure's hours later.
- Entering another closure, or making one longer, never eases any lot.
- No lot is restricted unless something was harvested during a closure with that restriction.

**Proved of the files and the report:**

- A file that's accepted gives as many records or closures as the CSV reader found rows, and no
  record is in the future. That the reader finds every row is only tested.
- No report is printed if a file is refused.
- The summary's table has a row for each lot that it's given, with that lot's name and verdict. The
  line of totals, and the verdict above each history, are right for the lots that they're given too.

**Only tested:**

- Reading CSV, what each cell means, time zones, and that rows with the same time keep their order.
- Matching names, and the warnings about misspellings. A bed or a tank that's spelled differently
  is taken for another one, so a lot can be cleared that shouldn't be. There's a warning if a closed
  bed has no harvest at all, or if the two names differ only by spacing, punctuation or one letter
  of a word that has three or more. Otherwise there's none, as for `N. Cove` and `North Cove`, or
  `T01` and `T1`.
- Which lots are reported, putting those parts together and printing them, the summary's tank and
  note columns, the histories with their reasons and hours, the words of each refusal and the exit
  codes.
- That it doesn't crash.

The tests compare the printed summary and headings with an hour-by-hour model on random records,
and add made-up rows to see that just the impossible ones are refused. One runs the built program
on 136,000 records, which takes about a second.
