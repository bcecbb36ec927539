# Notes

## Open questions about the spec

1. **Should a name still match if its capitals leave out the accents?** Greek is usually written
   that way, and French often is. The ticket only joins the four `i`s, so other accents still count:
   `ΌΡΜΟΣ` is `Όρμος`, but `ΟΡΜΟΣ` is another name. Such a bed or tank gets a warning about its
   spelling, or is refused with a list of places.

## Rules that must always hold

1. Oysters harvested from a closed bed are restricted, however late the closure was entered.
2. Lots that merge or share a tank take on the strictest restriction among them, and whatever is
   split off later has it too.
3. A barred lot stays barred, whatever is done to it.
4. A held lot is cleared only once the records show that it spent its full hours in clean water,
   with no break, and with no restricted oysters joining it.
5. Good oysters aren't withheld: a lot is restricted only through a closure, and a purification
   that ran its full time clears it.
6. Records that can't be read, or that contradict each other, give no verdicts at all.
7. With a list of places, no verdict is given if a record or a closure names a bed or a tank that
   isn't on it.
8. Neither the list of places nor the check of a harvest's offset alters a verdict. Files are either
   refused, or get the verdicts that they would without those checks.
9. The recall list has every shipment that was held or barred when it left, once each, and no other.
   Its verdict is that of a part that's split off at its row and at once leaves any tank.
10. Nothing that happens after a shipment leaves changes its verdict, even if the rest of its lot is
    purified, barred, merged or ended. A closure counts however late it was entered.
11. A return is accepted only from a customer who had an earlier shipment from that lot. For a
    return, a lot's shipments include those of every lot that has been merged into it by then,
    directly or not. A part that's split off takes over none.
12. A return never takes a shipment off the recall list.
13. No verdict is given from files with a `through` at 00:00, an offset that no clock has, or a name
    with no letter or digit.
14. Returned oysters bring back the restriction that they left with, however their lot has been
    merged since.
15. Writing a name in capitals never changes a verdict. `I`, `i`, `İ` and `ı` are one letter.

## Other rules

Decided by the owner:

1. **Not every stay in a tank purifies.** Hours count only after the records say that the tank
   started running on clean water. A dealer whose tanks always do writes one `start` row for each.
2. **Water doesn't stay restricted after the oysters have left.** Lots share water only if they're
   in a tank at the same time, so an emptied tank is taken to be drained and refilled.
3. **A cleared lot that joins a purification partway becomes held, and needs the full hours itself.**
   It doesn't restart the others' clock. The lots that were there first are cleared if they leave
   the running tank after their own full hours. If they stay, they share water with a held lot, so
   they're held until it has finished or left. If the tank stops or its clock restarts before that,
   they need their full hours again: they were purified, but the newcomer has restricted them anew.
   So take a finished lot out, or the newcomer, before stopping the tank.
4. **Time passing doesn't show that a purification ran.** Hours count only up to the latest row
   that names the tank.
5. **A bed is closed for the whole of the last date of its closure.**
6. **If one lot leaves at the very time that another enters,** they share water only if the entry is
   written first.
7. **The dealer may supply a list of beds and tanks,** and then any other name is refused. Without
   one, any name is accepted.
8. **A closure's date is the computer's day.** A harvest that's written with an offset is refused if
   a closure of its bed misses it that way, but would cover it at the harvest's offset. That's so
   even if another closure covers it.
9. **`--lot` only has to explain the verdict.** If a lot shared water with one barred for a spill
   and then one barred for a toxin, only the spill is shown. A mate that restarted its clock is
   named, but not traced.
10. **A file needn't show that it's complete.** One that's cut short is accepted if its last row can
    still be read.
11. **A trace leaves out what was shipped from a lot's parents and tank mates.** `--lot` shows the
    shipments of the lot and of those merged into it.
12. **The refusal of an unknown event lists every event.**
13. **A return goes back into the lot that it was shipped from, or the one that's since taken that
    in by merges,** which stays where it is. Amounts aren't compared, and a customer may return
    oysters several times.
14. **A return counts as the strictest shipment that the customer has had from the lot, every
    time.** The lot and its tank mates take on any restriction, and that restarts the tank's clock.
15. **A cleared return costs a purifying lot its hours,** just as if a cleared lot had entered the
    tank and been merged into it. The others' clock doesn't restart.

Chosen by the builder:

- Of two held lots, the one that needs more hours is the stricter. Hours are never added together.
- A row dated in the future is refused. A closure may be in the future.
- A time that the clocks skipped or showed twice is refused unless it has an offset.
- A lot's name is never used again, even after the lot has been merged away or has ended.
- A merged-away lot has no verdict of its own. Asking for it reports the lot that it's now in.
- Lots can merge only if they're all in the same tank, or all out of the water. The merged lot has
  the hours of whichever came last. A part split off in a tank stays there, with its parent's hours.
- A `start` of a running tank is refused, and so is a `stop` or a `check` of one that isn't running.
- A cell that a row's event doesn't use has to be blank, and no name may have a semicolon.
- In a name, any numeral counts as a digit, such as `Ⅳ`. A mark that Unicode calls a modifier letter
  doesn't count as a letter unless it has a case, since `ʺ`, `ʼ` and `々` serve as ditto marks.
- A quoted cell may have line breaks, but its row is refused if two of its lines each have enough
  commas to be a row, since stray quotes such as ditto marks look just like that.
- Only the first mistake in the files is reported. The list of places is read first, then the
  records, then the closures. Next comes the earliest harvest that's refused for its offset, and
  last the earliest contradiction, since a wrong time zone can cause one.
- Without a list of places, the summary names each closed bed that has no harvest, in case it's
  misspelled. For any other closed bed, it names each harvested bed that's spelled almost the same:
  apart from accents, spaces and punctuation, they differ by one letter or one swap at most, and not
  just in a label, which is a number or a word of one or two letters. It names tanks that are as
  alike as that too. The verdicts still treat them as two beds, or two tanks.
- If a lot's clock restarts several times in a row, its history may show only the last.
- Two `ship` rows that are just alike are two shipments.
- A shipment's line in a history has the lot's verdict in its column, and the shipment's in brackets.
  They differ if the lot has had its hours, but stays in the water with one that hasn't.
- `--recall` with `--lot` is refused before any file is read.
- A trace has a return from a lot's parent or tank mate only if it made that lot stricter, or
  restarted its hours. Other returns are shown where shipments are.
- If several shipments are the strictest, a history puts a return down to the latest of them.
