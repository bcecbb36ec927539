# Reviews

## 2027-01-06, at 5ce9834

**No bug found.**

### What was tried

- 6,000 random files with all eleven events and many tied times, against a separately written
  model. Every lot's and shipment's verdict matched. Each reason named a harvest whose restriction
  was still carried, each trace led back to it, and each return was in its lot's history once.
- Returns to lots that were purified, merged or in a tank, and to a tank that isn't listed.
- A closure's first and last minute, years 0000 and 9999, the largest hours, a purification across
  a change of the clocks, and zones that change theirs at midnight.
- Stray quotes, byte-order marks, line endings, other encodings, repeated columns, control
  characters, a file that's doubled, empty or cut short, links, pipes and a full disk.
- Five years of a busy tank: 216,000 rows with 36,000 returns. Each report took 2 s at most.

### For the owner to decide

These all follow the rules as written, but could hurt a dealer. In 1 to 3, lot A is held for 44 h,
part of it is shipped to `Pier 9`, and the rest is then purified.

1. **A customer who's spelled two ways can bring held oysters back as cleared.** Ship more of A to
   `Pier9`, and record a return from `Pier9`. A stays cleared, and its next shipment isn't recalled.
   There's no warning, even with `--places`. A return from `Pier 9` holds both. Should customers be
   listed, or warned about, as beds and tanks are?
2. **After a merge, the only return that's accepted may lose the restriction.** Merge A into a
   cleared B, and ship some of B to Pier 9. If A's held oysters come back, a return to A is refused
   with "lot A has already been merged into B". Writing B instead is accepted, and B stays cleared.
   README.md warns of oysters from another lot, but this refusal leads the dealer there.
3. **One held shipment counts against every later return.** If Pier 9 returns some, A is purified
   again, and Pier 9 then buys and returns cleared oysters, A needs a third 44 h. This is open
   question 1 in NOTES.md.
4. **A cleared return can cost a lot a purification that it had finished.** A has had 45 of its
   44 h, and shares its tank with B, which came a day later. A ships as cleared, and some comes back
   an hour later. A's next shipment is recalled, and B is still held after its own 45 h. Without the
   return, all are cleared. Open question 2 covers this, but README.md speaks only of a lot that's
   "partway through".
5. **A full recall of a lot that's topped up daily is too long to read.** Each shipment repeats the
   whole trace. One held lot with 5 merges and 20 shipments a day for a year, or 11,000 rows, prints
   1.1 GB in 16 s. With `--brief` it takes 0.05 s.
6. **A year that's mistyped into the past escapes a closure.** A harvest at `0026-11-03 06:00`, from
   a bed that was closed on 2026-11-03, is cleared with no warning. Only future times are refused.

The other gaps under "What can slip through" in README.md are as it says, and the owner has already
ruled on them in NOTES.md. With no warning, a lot in `T01` is cleared beside a barred one in `T1`,
and so is one that enters `T1` in the minute that the barred one left. A harvest at
`2026-11-07 02:00Z` escapes a Pacific closure through November 6 on a computer set to UTC. A closures
file that's cut short turns 44 h into 4 h, or clears every lot if only its header is left.
