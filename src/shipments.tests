// Which shipments are recalled, and how they're listed.
import random
import server/scenarios { CommandResult, run_command }
import ./commands { rain_closure, with_example, write_closures, write_records, write_story }
import ./lineage
import ./stories { random_story }
import ./tracing { trace_story }

// A is held and then purified. B is merged with S, which is barred, and the mix is sold out.
fn write_week_of_sales() {
  write_closures("{rain_closure}\nSouth Flats,2026-11-03,,")
  write_records("""
    2026-11-06 12:00,ship,M,,,Pier 9,1 bag
    2026-11-03 06:00,harvest,A,North Cove,,,
    2026-11-03 06:30,harvest,B,East Bar,,,
    2026-11-03 07:00,harvest,S,South Flats,,,
    2026-11-03 09:00,ship,B,,,Anchor Inn,5 bags
    2026-11-03 10:00,ship,A,,,pier 9,3 bags
    2026-11-03 11:00,start,,,T1,,
    2026-11-03 11:00,enter,A,,T1,,
    2026-11-03 12:00,ship,S,,,Anchor Inn,
    2026-11-05 07:00,leave,A,,T1,,
    2026-11-05 08:00,ship,A,,,Anchor Inn,2 bags
    2026-11-06 09:00,merge,M,B;S,,,
    2026-11-06 13:00,end,M,,,,
    """)
}

test "a recall has what was restricted when it left, by customer" with scenarios {
  listed = """
    CUSTOMER    SHIPPED               LOT  VERDICT  AMOUNT
    Pier 9      2026-11-03 10:00 UTC  A    held     3 bags
    Pier 9      2026-11-06 12:00 UTC  M    barred   1 bag
    Anchor Inn  2026-11-03 12:00 UTC  S    barred   -

    3 of 5 shipments to recall

    """

  with_example(() => {
    write_week_of_sales()
    expect run_command("records closures --recall --brief") == CommandResult { stdout: listed }
    expect run_command("records closures --recall --brief --places places")
      == CommandResult { stdout: listed }
  })
}

test "the usual report counts the recalls, and has an ended lot only if asked" with scenarios {
  usual = """
    LOT  VERDICT  TANK  NOTE
    A    cleared  -

    1 cleared, 0 held, 0 barred
    Shipments to recall: 3. List them with --recall.

    """
  asked = """
    LOT  VERDICT  TANK  NOTE
    S    -        -     merged into M
    M    -        -     ended

    0 cleared, 0 held, 0 barred
    Shipments to recall: 3. List them with --recall.

    """

  with_example(() => {
    write_week_of_sales()
    expect run_command("records closures --brief") == CommandResult { stdout: usual }
    expect run_command("records closures --brief --lot S") == CommandResult { stdout: asked }

    write_closures("{rain_closure}\nS. Flats,2026-11-03,,")
    expect run_command("records closures --brief").stdout.lines().last_items(3) == [
      "1 cleared, 0 held, 0 barred",
      "Shipments to recall: 1. List them with --recall.",
      "No harvest is from these closed beds, so check how they're spelled: S. Flats",
    ]
  })
}

test "a shipment from a tank is recalled unless its own lot has had its hours" with scenarios {
  listed = """
    CUSTOMER    SHIPPED               LOT  VERDICT  AMOUNT
    Pier 9      2026-11-05 03:59 UTC  A    held     100
    Anchor Inn  2026-11-05 04:00 UTC  B    held     300
    Anchor Inn  2026-11-05 04:00 UTC  B    held     300

    3 of 5 shipments to recall

    """

  with_example(() => {
    write_closures(rain_closure)
    write_records("""
      2026-11-03 06:00,harvest,A,North Cove,,,
      2026-11-03 08:00,start,,,T1,,
      2026-11-03 08:00,enter,A,,T1,,
      2026-11-04 06:00,harvest,B,East Bar,,,
      2026-11-04 08:00,enter,B,,T1,,
      2026-11-05 03:59,ship,A,,T1,Pier 9,100
      2026-11-05 04:00,ship,A,,T1,Pier 9,200
      2026-11-05 04:00,ship,B,,T1,Anchor Inn,300
      2026-11-05 04:00,ship,B,,T1,Anchor Inn,300
      2026-11-05 05:00,end,A,,T1,,
      2026-11-06 04:00,ship,B,,T1,Anchor Inn,400
      """)

    expect run_command("records closures --recall --brief") == CommandResult { stdout: listed }
  })
}

test "an empty recall has its headings, its count and any warnings about spelling" with scenarios {
  listed = """
    CUSTOMER  SHIPPED  LOT  VERDICT  AMOUNT

    0 of 1 shipments to recall
    No harvest is from these closed beds, so check how they're spelled: North Cove

    """

  with_example(() => {
    write_closures(rain_closure)
    write_records("""
      2026-11-03 06:00,harvest,A,N. Cove,,,
      2026-11-03 10:00,ship,A,,,Pier 9,3 bags
      """)

    expect run_command("records closures --recall --brief") == CommandResult { stdout: listed }
    expect run_command("records closures --recall") == CommandResult { stdout: listed }
  })
}

test "the printed recall matches the model's" (seed: u32) with scenarios {
  var rng = random.new(seed)
  story = stories.random_story(edit rng)
  hour = rng.below(story.hours.size)
  var so_far = copy story.hours[..hour + 1]
  rng.shuffle(edit so_far)
  with_example(() => {
    write_story(so_far, story.closures)
    outcome = run_command("records closures --recall")
    expect outcome.exit_code == 0 and outcome.stderr == ""
    expect stories.printed_summary(outcome.stdout) == story.models[hour].recall_list()

    // Each row is then explained, in the same order.
    parts = outcome.stdout.split_text("\n\n").list()
    rows = parts[0].lines()[1..]
    expect parts.size == 2 + rows.size
    for at, row in rows {
      [customer, date, time, _, lot, verdict, amount] = row.words().list() else panic("7 words")
      expect parts[2 + at].starts_with(
        "The shipment from {lot} to {customer} at {date} {time} UTC was {verdict},"
      )
      expect parts[2 + at].contains("shipped {amount} to {customer} ({verdict})")
    }
  })
}

// The records for the part stop at the shipment's row, so nothing later can be in either trace.
test "a shipment has the verdict, cause and trace of a part that left in its place" (seed: u32) {
  var rng = random.new(seed)
  story = random_story(edit rng)
  findings = trace_story(story.hours, story.closures)
  rows = story.hours.join("").lines()
  for shipment in findings.shipments {
    [time, _, lot, _, tank, ..] = rows[shipment.line - 2].split(',').list() else panic("7 cells")
    var instead = rows[..shipment.line - 2].map(row => "{row}\n")
    instead.push("{time},split,part,{lot},,,\n")
    if tank != "" { instead.push("{time},leave,part,,{tank},,\n") }

    parted = trace_story(instead, story.closures)
    expect parted.stock.restriction_of("part") == shipment.restriction
    if shipment.restriction is :cleared { continue }

    expect findings.history.departures[shipment.line].note.cause
      == parted.history.latest("part").cause
    var traced = lineage.of_shipment(findings.history, shipment)
    expect traced.pop() is some((_, last)) and last.line == shipment.line
    expect traced == lineage.of_lot(parted.history, "part").filter(((about, _)) => about != "part")
  }
}
