import random
import server/scenarios { CommandResult, run_command }
import ./commands {
  expect_report, rain_closure, with_example, write_closures, write_records, write_story,
}
import ./fixtures { findings_of, notes_after_harvest }
import ./stories

test "a history has each break, and the last of several restarts" {
  findings = findings_of([
    "01 00:00,split,c,b,",
    "01 01:00,enter,a,,T",
    "01 02:00,start,,,T",
    "02 02:30,stop,,,T",
    "02 03:00,start,,,T",
    "02 04:00,enter,b,,T",
    "02 05:00,enter,c,,T",
    "04 01:00,check,,,T",
    "04 02:00,enter,bad,,T",
  ])

  expect notes_after_harvest(findings, "a") == [
    "entered tank T for wet storage",
    "tank T started running on clean water",
    "tank T stopped running on clean water after 24 h 30 min, of the 44 h needed",
    "tank T started running on clean water",
    "restricted lot c joined it in tank T, so the clock restarted",
    "purified by 44 h unbroken in tank T, of the 44 h needed",
    "restricted lot bad joined it in tank T, and passed on its restriction",
  ]
  expect heading(findings, "a")
    == "a is barred, because lot bad was harvested from Flats, closed since 1970-01-01 (closures line 3).\n"
}

test "time that passes with no record of the tank clears nothing" {
  findings = findings_of(["01 00:00,start,,,T", "01 00:00,enter,a,,T", "30 00:00,split,c,a,"])
  expect needs(findings, "a", 44) == "44 h of purification, with 0 h on record so far"
}

test "a lot that has had its hours waits for a newcomer, until that leaves" {
  rows = [
    "01 00:00,start,,,T",
    "01 00:00,enter,a,,T",
    "02 00:00,enter,good,,T",
    "03 00:00,check,,,T",
  ]
  waiting = findings_of(rows)
  expect needs(waiting, "a", 44) == "to leave the lots that haven't had their 44 h"
  expect needs(waiting, "good", 44) == "44 h of purification, with 24 h on record so far"

  parted = findings_of(rows[..] + ["03 01:00,leave,good,,T"])
  expect heading(parted, "a") == "a is cleared.\n"
  expect notes_after_harvest(parted, "a").last()
    == "purified by 49 h unbroken in tank T, of the 44 h needed"
  expect notes_after_harvest(parted, "good") == [
    "entered tank T on clean water, and took on the restriction that a brought there",
    "left tank T after 25 h, of the 44 h needed",
  ]
}

test "a lot that's still waiting for a newcomer when the tank stops stays held, and is told why" {
  findings = findings_of([
    "01 00:00,start,,,T",
    "01 00:00,enter,a,,T",
    "02 19:00,enter,good,,T",
    "02 21:00,stop,,,T",
    "02 22:00,leave,good,,T",
    "02 23:00,leave,a,,T",
  ])

  expect summary_row(findings, "a") == ["a", "held", "-", "needs 44 h of purification"]
  expect notes_after_harvest(findings, "a")[1..] == [
    "tank T stopped running on clean water after 45 h, of the 44 h needed, but it still shares the water with held lot good, which has had only 2 h",
    "left tank T",
  ]
  expect notes_after_harvest(findings, "good")[1]
    == "tank T stopped running on clean water after 2 h, of the 44 h needed"
}

test "a lot that ends in a tank leaves it, and frees the one that waited for it" {
  findings = findings_of([
    "01 00:00,start,,,T",
    "01 00:00,enter,a,,T",
    "02 00:00,enter,good,,T",
    "03 01:00,end,good,,T",
  ])

  expect heading(findings, "a") == "a is cleared.\n"
  expect notes_after_harvest(findings, "a").last()
    == "purified by 49 h unbroken in tank T, of the 44 h needed"
  expect summary_row(findings, "good") == ["good", "-", "-", "ended"]
  expect notes_after_harvest(findings, "good")[1..]
    == ["left tank T after 25 h, of the 44 h needed", "ended, with nothing left"]
}

test "a history has each shipment, whose verdict may be better than its lot's" {
  findings = findings_of([
    "01 00:00,ship,a,,,Inn",
    "01 00:00,start,,,T",
    "01 00:00,enter,a,,T",
    "02 00:00,enter,good,,T",
    "02 19:59,ship,a,,T,Pier,1 bag",
    "02 20:00,ship,a,,T,Pier,2 bags",
    "03 20:00,ship,a,,T,inn,3 bags",
  ])

  expect lineage.own_notes(findings.history, "a")[1..]
      .map(it => "{it.restriction.verdict()}: {it.text}")
    == [
      "held: shipped a part to Inn (held)",
      "held: entered tank T on clean water",
      "held: shipped 1 bag to Pier (held), from tank T after 43 h 59 min, of the 44 h needed",
      "held: shipped 2 bags to Pier (cleared), from tank T after 44 h, of the 44 h needed",
      "cleared: purified by 68 h unbroken in tank T, of the 44 h needed",
      "cleared: shipped 3 bags to Inn (cleared), from tank T",
    ]
  expect lot_history(findings, "a", Zone.new_utc()).count("shipped") == 4
  expect heading(findings, "good") == "good is cleared.\n"
}

test "the printed verdicts and totals match the model's" (seed: u32) with scenarios {
  var rng = random.new(seed)
  story = stories.random_story(edit rng)
  hour = rng.below(story.hours.size)
  model = story.models[hour]
  asked = rng.choice(model.all_lots())
  with_example(() => {
    write_story(story.hours[..hour + 1], story.closures)
    expect_report("records closures", model, model.reported_lots())

    var lot = asked else return
    var chain: List<Int> = [lot]
    while model.lots[lot].merged_into is some(into) {
      lot = into
      chain.push(lot)
    }

    expect_report("records closures --lot l{chain[0]}", model, chain)
  })
}

test "a full history has each break, shipment and purification" with scenarios {
  printed = """
    LOT  VERDICT  TANK  NOTE
    A    cleared  -

    1 cleared, 0 held, 0 barred
    Shipments to recall: 1. List them with --recall.

    A is cleared.
      2026-11-03 06:00 UTC  line 2  held 44 h  harvested from North Cove, closed 2026-11-02 through 2026-11-06 (closures line 2)
      2026-11-03 07:00 UTC  line 3  held 44 h  entered tank T1 for wet storage
      2026-11-03 08:00 UTC  line 4  held 44 h  tank T1 started running on clean water
      2026-11-03 18:30 UTC  line 5  held 44 h  tank T1 stopped running on clean water after 10 h 30 min, of the 44 h needed
      2026-11-03 19:00 UTC  line 6  held 44 h  tank T1 started running on clean water
      2026-11-05 14:59 UTC  line 7  held 44 h  shipped 3 bags to Pier 9 (held), from tank T1 after 43 h 59 min, of the 44 h needed
      2026-11-05 15:00 UTC  line 8  cleared    purified by 44 h unbroken in tank T1, of the 44 h needed
      2026-11-05 15:00 UTC  line 8  cleared    left tank T1

    """

  with_example(() => {
    write_closures(rain_closure)
    write_records("""
      2026-11-03 06:00,harvest,A,North Cove,,,
      2026-11-03 07:00,enter,A,,T1,,
      2026-11-03 08:00,start,,,T1,,
      2026-11-03 18:30,stop,,,T1,,
      2026-11-03 19:00,start,,,T1,,
      2026-11-05 14:59,ship,A,,T1,Pier 9,3 bags
      2026-11-05 15:00,leave,A,,T1,,
      """)

    expect run_command("records closures") == CommandResult { stdout: printed }
  })
}
