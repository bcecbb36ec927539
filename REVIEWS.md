# Reviews

## 2027-01-06, at 5ce9834

**No bug found.**

### What was tried

- 6,000 random files with all eleven events and many tied times, against a separately written
  model. Every lot's and shipment's verdict matched. Each reason named a harvest whose restriction
  was still carried, each trace led back to it, and each return was in its lot's history once.
- Returns to lots that were purified, merged or in a tank, and to a tank that isn't listed.
- A closure's first and last minute, years 0000 and 9999, the largest hours, a purification across
  a change of the clocks, and zones that change theirs at midnight.
- Stray quotes, byte-order marks, line endings, other encodings, repeated columns, control
  characters, a file that's doubled, empty or cut short, links, pipes and a full disk.
- Five years of a busy tank: 216,000 rows with 36,000 returns. Each report took 2 s at most.

### For the owner to decide

These all follow the rules as written, but could hurt a dealer. In 1 to 3, lot A is held for 44 h,
part of it is shipped to `Pier 9`, and the rest is then purified.

1. **A customer who's spelled two ways can bring held oysters back as cleared.** Ship more of A to
   `Pier9`, and record a return from `Pier9`. A stays cleared, and its next shipment isn't recalled.
   There's no warning, even with `--places`. A return from `Pier 9` holds both. Should customers be
   listed, or warned about, as beds and tanks are?
2. **After a merge, the only return that's accepted may lose the restriction.** Merge A into a
   cleared B, and ship some of B to Pier 9. If A's held oysters come back, a return to A is refused
   with "lot A has already been merged into B". Writing B instead is accepted, and B stays cleared.
   README.md warns of oysters from another lot, but this refusal leads the dealer there.
3. **One held shipment counts against every later return.** If Pier 9 returns some, A is purified
   again, and Pier 9 then buys and returns cleared oysters, A needs a third 44 h. This is open
   question 1 in NOTES.md.
4. **A cleared return can cost a lot a purification that it had finished.** A has had 45 of its
   44 h, and shares its tank with B, which came a day later. A ships as cleared, and some comes back
   an hour later. A's next shipment is recalled, and B is still held after its own 45 h. Without the
   return, all are cleared. Open question 2 covers this, but README.md speaks only of a lot that's
   "partway through".
5. **A full recall of a lot that's topped up daily is too long to read.** Each shipment repeats the
   whole trace. One held lot with 5 merges and 20 shipments a day for a year, or 11,000 rows, prints
   1.1 GB in 16 s. With `--brief` it takes 0.05 s.
6. **A year that's mistyped into the past escapes a closure.** A harvest at `0026-11-03 06:00`, from
   a bed that was closed on 2026-11-03, is cleared with no warning. Only future times are refused.

The other gaps under "What can slip through" in README.md are as it says, and the owner has already
ruled on them in NOTES.md. With no warning, a lot in `T01` is cleared beside a barred one in `T1`,
and so is one that enters `T1` in the minute that the barred one left. A harvest at
`2026-11-07 02:00Z` escapes a Pacific closure through November 6 on a computer set to UTC. A closures
file that's cut short turns 44 h into 4 h, or clears every lot if only its header is left.

## 2027-01-06, a second review, at 78cd90d

**Two bugs found.** Each clears restricted oysters with no warning. The second is rare.

### Bugs

1. **A span of time such as `18:00-18:30` is accepted, and credits hours that a lot never had.**
   Close `North Cove` from 2026-11-02 through 2026-11-06, with 44 hours, and give these records:

   ```
   time,event,lot,from,tank,customer,amount
   2026-11-03 06:00,harvest,A,North Cove,,,
   2026-11-03 08:00,start,,,T1,,
   2026-11-03 08:00,enter,A,,T1,,
   2026-11-04 18:00-18:30,stop,,,T1,,
   2026-11-05 10:00,ship,A,,T1,Pier 9,
   ```

   - **The right answer** is to refuse line 5. No clock is 18 h 30 min behind UTC, since real offsets
     run from -12:00 to +14:00. The tank ran for 34 h 30 min at most, so by rules 4 and 6 in NOTES.md
     A can't be cleared. With either `18:00` or `18:30` there, the shipment is recalled.
   - **The program** exits with 0, reports A as cleared, and has `0 of 1 shipments to recall`, even
     with `--places`. A is cleared in UTC, New York and Los Angeles alike. In New York, its history
     says "purified by 47 h 30 min unbroken", at 07:30 on November 5.

2. **Capitals do matter in a Turkish name.** Close `Kızılkaya` from 2026-11-02, with no remedy. On
   November 3, harvest A from `Kızılkaya`, and B from `KIZILKAYA`, which is that name in capitals.

   - **The right answer** is that both are barred, since README.md says that capitals don't matter.
   - **The program** bars A and clears B, with no warning about spelling. With `--places`, B's row is
     refused, which is safe.

### What was tried

The first review checked the verdicts, so this one checked the words around them, and cells that
look valid but mean something else. Nothing else broke a written rule.

- 1,500 random files of 50 rows. Each history agreed with the summary of the file as cut after each
  row. For 16,000 statements of hours so far, a `leave` cleared the lot at the minute that they
  implied, and not a minute sooner. No later row changed a shipment's explanation.
- 30,000 copies of those with a row dropped or repeated, or a cell from another row. None crashed.
- Times with `PM`, `24:00`, seconds and zones' names, and eleven settings of `TZ`.
- Lots named like options, lists or the report's own words, through `--lot`. Repeated and misspelled
  options. Line numbers after blank rows, and after cells of several lines.
- 210,000 closures with 100,000 harvests took 1 s, and 10,000 beds and tanks took 2.5 s. Loading
  5,000 held lots into one running tank took 1.4 s. 20,000 took 38 s, but no real tank has that many.

### For the owner to decide

These follow the rules as written. In 1 to 5, restricted oysters are cleared with no warning.

1. **A morning's span of time is also a real offset.** A closure from `2026-11-02 03:00-08:00` misses
   a harvest at `2026-11-02 04:00-05:00`. Unlike bug 1, these can't be told from offsets, and
   README.md doesn't warn against them.
2. **A date that's exported with a time loses the closure's last day.** With `through` written as
   `2026-11-06 00:00:00`, a harvest at 06:00 that day is cleared.
3. **Sorting the records newest first can empty the recall list.** Merge a barred S into A, and ship
   from A, both at 09:00. That's recalled, but not once the rows are reversed. README.md gives the
   rule for ties, but not under "What can slip through".
4. **The wrong `TZ` does more than move a closure's day.** On a computer set to UTC, a New York stay
   from `2026-03-07 08:00` to `2026-03-09 04:00` counts as 44 h, though it was 43. And `TZ=UTC-8`
   means eight hours *ahead*, so a Pacific harvest at `2026-11-07 02:00Z` escapes a closure through
   November 6, and is printed as `10:00 UTC`.
5. **A ditto mark that a spreadsheet has saved, as `""""`, is taken for a name.** A harvest from `"`,
   under one from a closed bed, is cleared unless there's a list of places. Even with one, the recall
   lists a customer named `"`.
6. **One held lot can hold a busy tank for ever.** Held A has 48 h in a running tank, and ends. From
   its second day on, a cleared lot enters daily and is sold 30 h later. All 365 of the next year's
   shipments are recalled because of A. That's the owner's rule 3, handed from each lot to the next.
7. **Two unused columns with one heading, such as `Initials`, are refused,** though README.md says
   that other columns are ignored. The message doesn't say which they are.
