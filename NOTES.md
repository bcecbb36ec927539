# Notes

## Open questions about the spec

1. **Does every stay in a tank purify?** We assume not. Hours count only after the records say that
   the tank started running on clean water. A dealer whose tanks always do writes one `start` row
   for each.
2. **Does water stay restricted after the oysters have left?** We assume not. Lots share water only
   if they're in a tank at the same time, so an emptied tank is taken to be drained and refilled.
   So a good lot is cleared even if it enters in the minute that a barred one left. The alternative
   is to keep the water restricted until a new kind of row says that it was changed.
3. **What about a cleared lot that joins a purification partway?** It becomes held, and doesn't
   restart the others' clock. We take the safer reading, that it then needs the full hours itself.
   The lots that were there first are cleared if they leave the running tank after their own full
   hours. If they stay, they share water with a held lot (rule 2), so they're held until it has
   finished or left. If the tank stops or its clock restarts before that, they need their full
   hours again: they were purified (rule 5), but the newcomer has restricted them anew. So take a
   finished lot out, or the newcomer, before stopping the tank.
4. **When do the records "show" that a purification ran?** We take it that time passing shows
   nothing. Hours count only up to the latest row that names the tank.
5. **Is a bed closed on the last date of its closure?** We assume so, for the whole of that day.
6. **Do two lots share water if one leaves at the very time that the other enters?** Only if the
   entry is written first.
7. **Should the dealer supply a list of beds and tanks?** We assume not, so any name is accepted. A
   harvest from `N. Cove` escapes a closure of `North Cove`, with no warning if another harvest has
   the closure's spelling, and a lot in `T01` shares no water with one in `T1`. With a list, such
   rows could be refused.
8. **Whose day is a closure's date?** We take the computer's. On one that's set to UTC, a harvest at
   `2026-11-06 18:00-08:00` is cleared though its bed was closed through `2026-11-06`. The
   alternative is to make the dealer name the beds' time zone on each run.
9. **Should `--lot` trace every restricted tank mate?** We assume that it only has to explain the
   verdict. If a lot shared water with one barred for a spill and then one barred for a toxin, only
   the spill is shown. A mate that restarted its clock is named, but not traced.
10. **Should a file show that it's complete?** We assume not. One that's cut short is accepted if
    its last row can still be read, even if `44` hours became `4`, and a closures file with only
    its header clears every lot. The alternative is to require a closing row.

## Rules that must always hold

1. Oysters harvested from a closed bed are restricted, however late the closure was entered.
2. Lots that merge or share a tank take on the strictest restriction among them, and whatever is
   split off later has it too.
3. A barred lot stays barred, whatever is done to it.
4. A held lot is cleared only once the records show that it spent its full hours in clean water,
   with no break, and with no restricted oysters joining it.
5. Good oysters aren't withheld: a lot is restricted only through a closure, and a purification
   that ran its full time clears it.
6. Records that can't be read, or that contradict each other, give no verdicts at all.

## Other rules

- Of two held lots, the one that needs more hours is the stricter. Hours are never added together.
- A row dated in the future is refused. A closure may be in the future.
- A time that the clocks skipped or showed twice is refused unless it has an offset.
- A lot's name is never used again, even after the lot has been merged away.
- A merged-away lot has no verdict of its own. Asking for it reports the lot that it's now in.
- Lots can merge only if they're all in the same tank, or all out of the water. The merged lot has
  the hours of whichever came last. A part split off in a tank stays there, with its parent's hours.
- A `start` of a running tank is refused, and so is a `stop` or a `check` of one that isn't running.
- A cell that a row's event doesn't use has to be blank, and no name may have a semicolon.
- A quoted cell may have line breaks, but its row is refused if two of its lines each have enough
  commas to be a row, since stray quotes such as ditto marks look just like that.
- Only the first mistake in the files is reported.
- The summary names each closed bed that has no harvest, in case it's misspelled. For any other
  closed bed, it names each harvested bed that's spelled almost the same: apart from accents, spaces
  and punctuation, they differ by one letter or one swap at most, and not just in a label, which
  is a number or a word of one or two letters. It names tanks that are as alike as that too. The
  verdicts still treat them as two beds, or two tanks.
- If a lot's clock restarts several times in a row, its history may show only the last.
