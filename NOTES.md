# Notes

## Rules that must always hold

1. Oysters harvested from a closed bed are restricted, however late the closure was entered.
2. Lots that merge or share a tank take on the strictest restriction among them, and whatever is
   split off later has it too.
3. A barred lot stays barred, whatever is done to it.
4. A held lot is cleared only once the records show that it spent its full hours in clean water,
   with no break, and with no restricted oysters joining it.
5. Good oysters aren't withheld: a lot is restricted only through a closure, and a purification
   that ran its full time clears it.
6. No verdict is given from files that can't be read or that contradict each other, nor from files
   with a `through` at 00:00, an offset that no clock has, or a name with no letter or digit.
7. With a list of places, no verdict is given if a record or a closure names a bed or a tank that
   isn't on it. Without one, no name is refused for being unknown.
8. Neither the list of places nor the check of a harvest's offset alters a verdict. Files are either
   refused, or get the verdicts that they would without those checks.
9. The recall list has every shipment that was held or barred when it left, once each, and no other.
   Its verdict is that of a part that's split off at its row and at once leaves any tank.
10. Nothing that happens after a shipment leaves changes its verdict or takes it off the recall
    list, even if it's returned, or the rest of its lot is purified, barred, merged or ended. A
    closure counts however late it was entered.
11. A return is accepted only from a customer who had an earlier shipment from that lot, and every
    time it brings back the restriction of the strictest such shipment. A lot's shipments include
    those of every lot that has been merged into it by then, directly or not, but a part that's
    split off takes over none. The lot stays where it is, and the oysters act like a lot that enters
    its tank, if any, and is then merged into it. So a restricted return restricts the lot and its
    tank mates and restarts the tank's clock, while a cleared one costs only that lot its hours.
12. Writing a name in capitals never changes a verdict, so long as it keeps its accents. `I`, `i`,
    `İ` and `ı` are one letter, but capitals that leave out any other accent make another name:
    `ΌΡΜΟΣ` is `Όρμος`, and `ΟΡΜΟΣ` isn't.

## Other rules

### Records and closures

- A row dated in the future is refused. A closure may be in the future.
- A time that the clocks skipped or showed twice is refused unless it has an offset.
- A harvest that a closure would cover only at the harvest's own offset is refused even if another
  closure covers it.
- A lot's name is never used again, even after the lot has been merged away or has ended.
- Lots can merge only if they're all in the same tank, or all out of the water.
- A `start` of a running tank is refused, and so is a `stop` or a `check` of one that isn't running.
- Two `ship` rows that are just alike are two shipments.
- A return's amount isn't compared with what was shipped, and a customer may return oysters several
  times.
- A `lot`, `from` or `tank` that a row's event doesn't use has to be blank, and no name may have a
  semicolon.
- In a name, any numeral counts as a digit, such as `Ⅳ`. A mark that Unicode calls a modifier letter
  doesn't count as a letter unless it has a case, since `ʺ`, `ʼ` and `々` serve as ditto marks.
- A quoted cell may have line breaks, but its row is refused if two of its lines each have enough
  commas to be a row, since stray quotes such as ditto marks look just like that.

### Refusals and warnings

- `--recall` with `--lot` is refused before any file is read.
- Only the first mistake in the files is reported. The list of places is read first, then the
  records, then the closures. Next comes the earliest harvest that's refused for its offset, and
  last the earliest contradiction, since a wrong time zone can cause one.
- The refusal of an unknown event lists every event.
- Without a list of places, the summary names each closed bed that has no harvest, in case it's
  misspelled. For any other closed bed, it names each harvested bed that's spelled almost the same:
  apart from accents, spaces and punctuation, they differ by one letter or one swap at most, and not
  just in a label, which is a number or a word of one or two letters. It names tanks that are as
  alike as that too.

### Histories and traces

- A merged-away lot has no verdict of its own. Asking for it reports the lot that it's now in.
- A trace only has to explain the verdict. If a lot shared water with one barred for a spill and
  then one barred for a toxin, only the spill is shown. A mate that restarted its clock is named,
  but not traced.
- `--lot` shows the shipments and returns of the lot and of those merged into it. It leaves out
  those of its parents and tank mates, apart from a return that made such a lot stricter or
  restarted its hours.
- If a lot's clock restarts several times in a row, its history may show only the last.
- A shipment's line in a history has the lot's verdict in its column, and the shipment's in
  brackets. They differ if the lot has had its hours, but stays in the water with one that hasn't.
- If several shipments are the strictest, a history puts a return down to the latest of them.
