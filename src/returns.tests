// When a return is accepted, and what it brings back.
import random
import zone { Zone }
import server/scenarios { CommandResult, run_command }
import ./commands { rain_closure, refusal, with_example, write_closures, write_records }
import ./fixtures { findings_of, notes_after_harvest }
import ./lineage
import ./report { heading, lot_history, lot_lineage, needs, summary_row }
import ./stories { random_story }
import ./tracing { as_level, trace_story }

test "a lot carries on after each return, and its history shows them" with scenarios {
  summary = "LOT  VERDICT  TANK  NOTE\nB    cleared  -\n\n1 cleared, 0 held, 0 barred\n"
  history = """
    B is cleared.
      2026-11-03 06:00 UTC  line 3  cleared  harvested from East Bar, open
      2026-11-03 10:00 UTC  line 4  cleared  shipped 3 bags to pier 9 (cleared)
      2026-11-04 09:00 UTC  line 2  cleared  pier 9 returned 1 bag
      2026-11-04 15:00 UTC  line 5  cleared  pier 9 returned a part

    """

  with_example(() => {
    write_closures("")
    write_records("""
      2026-11-04 09:00,return,B,,,pier 9,1 bag
      2026-11-03 06:00,harvest,B,East Bar,,,
      2026-11-03 10:00,ship,B,,,Pier 9,3 bags
      2026-11-04 15:00,return,B,,,Pier 9,
      """)

    expect run_command("records closures --brief") == CommandResult { stdout: summary }
    expect run_command("records closures") == CommandResult { stdout: "{summary}\n{history}" }
  })
}

test "a shipment that came back is still counted and recalled" with scenarios {
  listed = """
    CUSTOMER  SHIPPED               LOT  VERDICT  AMOUNT
    Pier 9    2026-11-03 10:00 UTC  S    barred   3 bags

    1 of 2 shipments to recall

    """
  usual = """
    LOT  VERDICT  TANK  NOTE
    S    barred   T1

    0 cleared, 0 held, 1 barred
    Shipments to recall: 1. List them with --recall.

    """

  with_example(() => {
    write_closures("South Flats,2026-11-03,,")
    write_records("""
      2026-11-03 06:00,harvest,S,South Flats,,,
      2026-11-03 06:30,harvest,B,East Bar,,,
      2026-11-03 10:00,ship,S,,,Pier 9,3 bags
      2026-11-03 11:00,ship,B,,,Anchor Inn,5 bags
      2026-11-04 09:00,return,S,,,Pier 9,3 bags
      2026-11-04 10:00,return,B,,,Anchor Inn,1 bag
      2026-11-04 11:00,end,S,,,,
      """)
    expect run_command("records closures --recall --brief") == CommandResult { stdout: listed }

    write_records("""
      2026-11-03 06:00,harvest,S,South Flats,,,
      2026-11-03 08:00,enter,S,,T1,,
      2026-11-03 10:00,ship,S,,T1,Pier 9,3 bags
      2026-11-04 09:00,return,S,,T1,Pier 9,3 bags
      """)
    expect run_command("records closures --brief") == CommandResult { stdout: usual }
  })
}

test "a return is a record of its tank" with scenarios {
  summary = """
    LOT  VERDICT  TANK  NOTE
    A    cleared  T1
    B    cleared  T1

    2 cleared, 0 held, 0 barred

    """

  with_example(() => {
    write_closures(rain_closure)
    write_records("""
      2026-11-03 06:00,harvest,A,North Cove,,,
      2026-11-03 06:30,harvest,B,East Bar,,,
      2026-11-03 07:00,ship,B,,,Anchor Inn,5 bags
      2026-11-03 08:00,start,,,T1,,
      2026-11-03 08:00,enter,A,,T1,,
      2026-11-03 08:00,enter,B,,T1,,
      2026-11-05 09:00,return,B,,T1,Anchor Inn,1 bag
      """)

    expect run_command("records closures --brief") == CommandResult { stdout: summary }
  })
}

// Part of A goes to Pier 9 while it's held. The rest is purified, and merged into B.
fn write_sales_after_merge(rows: Str) {
  write_closures(rain_closure)
  write_records("""
    2026-11-03 06:00,harvest,A,North Cove,,,
    2026-11-03 07:00,ship,A,,,Pier 9,3 bags
    2026-11-03 08:00,start,,,T1,,
    2026-11-03 08:00,enter,A,,T1,,
    2026-11-05 08:00,leave,A,,T1,,
    2026-11-05 08:30,harvest,B,East Bar,,,
    2026-11-05 09:00,merge,B,A;B,,,
    {rows}
    """)
}

test "held oysters that come back hold the lot that theirs was merged into" with scenarios {
  listed = """
    CUSTOMER    SHIPPED               LOT  VERDICT  AMOUNT
    Pier 9      2026-11-03 07:00 UTC  A    held     3 bags
    Anchor Inn  2026-11-05 11:00 UTC  B    held     5 bags

    2 of 3 shipments to recall

    """

  with_example(() => {
    write_sales_after_merge("""
      2026-11-05 09:30,ship,B,,,Pier 9,2 bags
      2026-11-05 10:00,return,B,,,Pier 9,1 bag
      2026-11-05 11:00,ship,B,,,Anchor Inn,5 bags
      """)
    expect run_command("records closures --recall --brief") == CommandResult { stdout: listed }

    traced = run_command("records closures --lot B").stdout
    expect traced.contains("B is held, because lot A was harvested from North Cove")
    expect traced.contains("A  held 44 h  harvested from North Cove")
    expect traced.contains("Pier 9 returned 1 bag, counted as held like the shipment on line 3")
  })
}

test "each customer's shipments follow a lot through several merges" with scenarios {
  listed = """
    CUSTOMER    SHIPPED               LOT  VERDICT  AMOUNT
    Pier 9      2026-11-03 07:00 UTC  A    held     3 bags
    Anchor Inn  2026-11-06 11:00 UTC  M    held     5 bags

    2 of 4 shipments to recall

    """

  with_example(() => {
    write_sales_after_merge("""
      2026-11-05 09:30,ship,B,,,Anchor Inn,2 bags
      2026-11-06 06:00,harvest,C,East Bar,,,
      2026-11-06 07:00,merge,M,B;C,,,
      2026-11-06 08:00,return,M,,,Anchor Inn,1 bag
      2026-11-06 09:00,ship,M,,,Anchor Inn,4 bags
      2026-11-06 10:00,return,M,,,Pier 9,1 bag
      2026-11-06 11:00,ship,M,,,Anchor Inn,5 bags
      """)
    expect run_command("records closures --recall --brief") == CommandResult { stdout: listed }
  })
}

test "a return that couldn't have happened is refused by its line" with scenarios {
  (shipped, returned) = ("03 10:00,ship,B,,,Pier 9,3 bags", "04 09:00,return,B,,,Pier 9,1 bag")
  (rows, message): (List<Text>, Text) = each(
    (
      [
        "03 07:00,split,C,B,,,",
        shipped,
        "03 11:00,ship,C,,,Anchor Inn,5 bags",
        returned,
        "04 10:00,return,C,,,Pier 9,1 bag",
      ],
      "7: Pier 9 had no earlier shipment from lot C",
    ),
    (["03 10:00,return,B,,,Pier 9,1 bag", shipped], "3: Pier 9 had no earlier shipment from lot B"),
    (
      [shipped, "03 12:00,return,B,,,Pier 9,1 bag", "03 13:00,end,B,,,,", returned],
      "6: lot B has already ended",
    ),
    (
      [
        shipped,
        "03 11:00,enter,B,,T1,,",
        "04 09:00,return,B,,T1,Pier 9,1 bag",
        "04 10:00,return,B,,,Pier 9,1 bag",
      ],
      "6: lot B is in tank T1, but the tank column is blank",
    ),
    ([shipped, "04 09:00,return,B,,T1,Pier 9,"], "4: lot B isn't in tank T1"),
    (
      [shipped, "03 11:00,split,C,B,,,", "03 12:00,merge,C,B;C,,,", returned],
      "6: lot B has already been merged into C",
    ),
    (
      [shipped, "03 11:00,split,C,B,,,", "03 12:00,return,C,,,Pier 9,", "03 12:00,merge,C,B;C,,,"],
      "5: Pier 9 had no earlier shipment from lot C",
    ),
    (
      [
        shipped,
        "03 11:00,split,C,B,,,",
        "03 12:00,merge,C,B;C,,,",
        "03 13:00,split,D,C,,,",
        "04 09:00,return,C,,,Pier 9,",
        "04 09:00,return,D,,,Pier 9,",
      ],
      "8: Pier 9 had no earlier shipment from lot D",
    ),
  )

  with_example(() => {
    write_closures("")
    later = rows.map(row => "2026-11-{row}\n").join("")
    write_records("2026-11-03 06:00,harvest,B,East Bar,,,\n{later}")
    expect run_command("records closures --brief") == refusal(1, "records:{message}")
  })
}

test "a full recall traces a shipment through a merge, and the return that held it" with scenarios {
  printed = """
    CUSTOMER    SHIPPED               LOT  VERDICT  AMOUNT
    Pier 9      2026-11-03 07:00 UTC  A    held     3 bags
    Anchor Inn  2026-11-05 11:00 UTC  M    held     -

    2 of 2 shipments to recall

    The shipment from A to Pier 9 at 2026-11-03 07:00 UTC was held, because lot A was harvested from North Cove, closed 2026-11-02 through 2026-11-06 (closures line 2).
      2026-11-03 06:00 UTC  line 2  A  held 44 h  harvested from North Cove, closed 2026-11-02 through 2026-11-06 (closures line 2)
      2026-11-03 07:00 UTC  line 3  A  held 44 h  shipped 3 bags to Pier 9 (held)

    The shipment from M to Anchor Inn at 2026-11-05 11:00 UTC was held, because lot A was harvested from North Cove, closed 2026-11-02 through 2026-11-06 (closures line 2).
      2026-11-03 06:00 UTC  line 2   A  held 44 h  harvested from North Cove, closed 2026-11-02 through 2026-11-06 (closures line 2)
      2026-11-03 08:00 UTC  line 5   A  held 44 h  entered tank T1 on clean water
      2026-11-05 08:00 UTC  line 6   A  cleared    purified by 48 h unbroken in tank T1, of the 44 h needed
      2026-11-05 08:00 UTC  line 6   A  cleared    left tank T1
      2026-11-05 08:30 UTC  line 7   B  cleared    harvested from East Bar, open
      2026-11-05 09:00 UTC  line 8   M  cleared    merged from A (cleared), B (cleared)
      2026-11-05 10:00 UTC  line 9   M  held 44 h  Pier 9 returned 1 bag, counted as held like the shipment on line 3
      2026-11-05 11:00 UTC  line 11  M  held 44 h  shipped a part to Anchor Inn (held)

    """

  with_example(() => {
    write_closures(rain_closure)
    write_records("""
      2026-11-03 06:00,harvest,A,North Cove,,,
      2026-11-03 07:00,ship,A,,,Pier 9,3 bags
      2026-11-03 08:00,start,,,T1,,
      2026-11-03 08:00,enter,A,,T1,,
      2026-11-05 08:00,leave,A,,T1,,
      2026-11-05 08:30,harvest,B,East Bar,,,
      2026-11-05 09:00,merge,M,A;B,,,
      2026-11-05 10:00,return,M,,,Pier 9,1 bag
      2026-11-05 10:30,return,M,,,Pier 9,2 bags
      2026-11-05 11:00,ship,M,,,Anchor Inn,
      """)

    expect run_command("records closures --recall") == CommandResult { stdout: printed }
  })
}

test "the histories show a held return to a running tank, by the latest shipment's line"
    with scenarios {
  printed = """
    LOT  VERDICT  TANK  NOTE
    A    held     T1    needs 44 h of purification, with 10 h on record so far
    B    held     T1    needs 44 h of purification, with 10 h on record so far

    0 cleared, 2 held, 0 barred
    Shipments to recall: 2. List them with --recall.

    A is held, because lot A was harvested from North Cove, closed 2026-11-02 through 2026-11-06 (closures line 2).
    It needs 44 h of purification, with 10 h on record so far.
      2026-11-03 06:00 UTC  line 3  held 44 h  harvested from North Cove, closed 2026-11-02 through 2026-11-06 (closures line 2)
      2026-11-03 07:00 UTC  line 5  held 44 h  shipped 3 bags to Pier 9 (held)
      2026-11-03 07:30 UTC  line 4  held 44 h  shipped 2 bags to Pier 9 (held)
      2026-11-03 08:00 UTC  line 7  held 44 h  entered tank T1 on clean water
      2026-11-05 08:00 UTC  line 9  cleared    purified by 48 h unbroken in tank T1, of the 44 h needed
      2026-11-05 10:00 UTC  line 2  held 44 h  Pier 9 returned 1 bag to tank T1, counted as held like the shipment on line 4, so the lot's hours count from now

    B is held, because lot A was harvested from North Cove, closed 2026-11-02 through 2026-11-06 (closures line 2).
    It needs 44 h of purification, with 10 h on record so far.
      2026-11-05 06:00 UTC  line 8  cleared    harvested from East Bar, open
      2026-11-05 08:00 UTC  line 9  cleared    entered tank T1 on clean water
      2026-11-05 10:00 UTC  line 2  held 44 h  a restricted return to lot A joined it in tank T1, and passed on its restriction, so the clock restarted

    """

  with_example(() => {
    write_closures(rain_closure)
    write_records("""
      2026-11-05 10:00,return,A,,T1,Pier 9,1 bag
      2026-11-03 06:00,harvest,A,North Cove,,,
      2026-11-03 07:30,ship,A,,,Pier 9,2 bags
      2026-11-03 07:00,ship,A,,,Pier 9,3 bags
      2026-11-03 08:00,start,,,T1,,
      2026-11-03 08:00,enter,A,,T1,,
      2026-11-05 06:00,harvest,B,East Bar,,,
      2026-11-05 08:00,enter,B,,T1,,
      2026-11-05 20:00,check,,,T1,,
      """)

    expect run_command("records closures") == CommandResult { stdout: printed }
  })
}

test "a cleared return to a running tank keeps its tank mate waiting" with scenarios {
  printed = """
    LOT  VERDICT  TANK  NOTE
    A    held     T1    needs to leave the lots that haven't had their 44 h
    B    held     T1    needs 44 h of purification, with 19 h 45 min on record so far

    0 cleared, 2 held, 0 barred

    """

  with_example(() => {
    write_closures(rain_closure)
    write_records("""
      2026-11-03 06:00,harvest,A,North Cove,,,
      2026-11-03 06:30,harvest,B,East Bar,,,
      2026-11-03 07:00,ship,B,,,Anchor Inn,5 bags
      2026-11-03 08:00,start,,,T1,,
      2026-11-03 08:00,enter,A,,T1,,
      2026-11-03 08:00,enter,B,,T1,,
      2026-11-04 08:15,return,B,,T1,Anchor Inn,1 bag
      2026-11-05 04:00,check,,,T1,,
      """)

    expect run_command("records closures --brief") == CommandResult { stdout: printed }
  })
}

// Lot a goes to Inn while it's held, and to both Inn and Pier once it has been purified.
const purified_between_shipments: List<Str> = [
  "01 00:00,ship,a,,,Inn",
  "01 00:00,start,,,T",
  "01 00:00,enter,a,,T",
  "02 20:00,ship,a,,T,Inn",
  "02 20:00,ship,a,,T,Pier",
]

test "oysters that left held and come back hold their purified lot again" {
  findings = findings_of(
    purified_between_shipments + [
      "03 00:00,leave,a,,T",
      "03 01:00,return,a,,,Pier,1 bag",
      "03 02:00,split,before,a,",
      "03 03:00,return,a,,,Inn,2 bags",
      "03 04:00,return,a,,,Inn,3 bags",
      "03 05:00,split,after,a,",
      "03 06:00,ship,a,,,Cafe",
    ]
  )

  expect heading(findings, "before") == "before is cleared.\n"
  expect summary_row(findings, "a") == ["a", "held", "-", "needs 44 h of purification"]
  expect heading(findings, "after").starts_with("after is held, because lot a was harvested from")
  expect findings.shipments.map(it => it.restriction) == [:held(44), :cleared, :cleared, :held(44)]

  // The lot's history has every return, but a part's trace has just the one that held it.
  expect lot_history(findings, "a", Zone.new_utc()).count("returned") == 3
  notes = lineage.of_lot(findings.history, "after").map(((_, note)) => note.text)
  expect notes.filter(note => note.contains("returned"))
    == ["Inn returned 2 bags, counted as held like the shipment on line 6"]
}

test "held oysters that come back to a tank hold all that's in it, each time" {
  rows = purified_between_shipments + ["03 00:00,enter,good,,T", "03 01:00,return,a,,T,Inn"]
  findings = findings_of(rows + ["04 20:59,return,a,,T,Inn", "06 16:58,check,,,T"])
  expect notes_after_harvest(findings, "a").last()
    == "Inn returned a part to tank T, counted as held like the shipment on line 6, so the lot's hours count from now"
  expect notes_after_harvest(findings, "good")[1..] == [
    "a restricted return to lot a joined it in tank T, and passed on its restriction, so the clock restarted",
    "a restricted return to lot a joined it in tank T, so the clock restarted",
  ]
  expect summary_row(findings, "good")
    == ["good", "held", "T", "needs 44 h of purification, with 43 h 59 min on record so far"]
  expect lot_lineage(findings, "good", Zone.new_utc()).contains("harvested from Cove")

  expect heading(findings_of(rows + ["04 21:00,check,,,T"]), "good") == "good is cleared.\n"
}

test "cleared oysters that come back to a purifying lot restart its hours, but not the others'" {
  findings = findings_of([
    "01 00:00,ship,good,,,Inn",
    "01 00:00,start,,,T",
    "01 00:00,enter,a,,T",
    "01 00:00,enter,good,,T",
    "02 00:00,return,good,,T,Inn",
    "02 20:00,leave,a,,T",
  ])

  expect heading(findings, "a") == "a is cleared.\n"
  expect needs(findings, "good", 44) == "44 h of purification, with 20 h on record so far"
  expect notes_after_harvest(findings, "good").last()
    == "Inn returned a part to tank T, so the lot's hours count from now"
}

test "a return to a merged lot is put down to the latest of the strictest shipments" {
  findings = findings_of([
    "01 02:00,ship,b,,T,Inn",
    "01 01:00,ship,a,,T,Inn",
    "01 01:00,ship,{each("a", "b")},,T,Pier",
    "01 03:00,ship,good,,,Inn",
    "01 00:00,start,,,T",
    "01 00:00,enter,a,,T",
    "01 00:00,enter,b,,T",
    "03 00:00,enter,good,,T",
    "03 01:00,merge,mix,{each("a;b;good", "good;b;a")},",
    "03 02:00,return,mix,,T,Inn",
  ])

  expect heading(findings, "mix").starts_with("mix is held, because lot b was harvested from")
  expect notes_after_harvest(findings, "mix").last()
    == "Inn returned a part to tank T, counted as held like the shipment on line 6, so the lot's hours count from now"
}

test "of the strictest shipments at one time, a return is put down to the one written last" {
  findings = findings_of([
    "01 01:00,ship,a,,,Inn",
    "01 01:00,ship,b,,,Inn",
    "01 02:00,merge,mix,{each("a;b", "b;a")},",
    "01 03:00,return,mix,,,Inn",
  ])

  expect lot_history(findings, "mix", Zone.new_utc()).ends_with("like the shipment on line 7\n")
}

test "without its returns, a story has the same shipments and none is stricter" (seed: u32) {
  var rng = random.new(seed)
  story = random_story(edit rng)
  rows = story.hours.join("").lines().map(row => "{row}\n")
  all = trace_story(rows, story.closures).shipments

  // Either every return is left out, or about half of them are.
  odds = each(1, 2)
  var kept = List<Text>()
  for row in rows {
    if not row.contains(",return,") or rng.below(odds) > 0 { kept.push(row) }
  }

  without = trace_story(kept, story.closures).shipments
  expect without.map(it => it.amount) == all.map(it => it.amount)
  for at, shipment in without {
    expect as_level(all[at].restriction) >= as_level(shipment.restriction)
  }
}
