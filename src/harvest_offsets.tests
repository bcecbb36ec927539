import random
import zone { Zone }
import server/scenarios { CommandResult, run_command }
import ./commands { refusal, with_example, write_closures, write_records }
import ./fixtures { closures_text, hour, padded_row, records_text }
import ./stories { barred_level }
import ./tracing { Findings, level_of, trace }

fn zone_refusal(harvest_line: Int, closure_line: Int) -> CommandResult {
  refusal(
    1,
    "records:{harvest_line}: closures line {closure_line} covers this harvest at the harvest's own "
      + "offset, but not in this computer's time zone, so set TZ to the beds' time zone, or write "
      + "the closure with times and offsets",
  )
}

test "a harvest doesn't escape a closure by the computer's time zone" with scenarios {
  with_example(() => {
    write_closures("North Cove,2026-11-02,2026-11-06,")
    write_records("2026-11-06 18:00-08:00,harvest,A,North Cove,")
    expect run_command("records closures --brief") == zone_refusal(2, 2)
    expect run_command("TZ=PST8 records closures --brief").stdout.ends_with("0 held, 1 barred\n")

    write_closures("North Cove,2026-11-02 05:00,,44")
    write_records("""
      2026-11-01 06:00+11:00,harvest,A,North Cove,
      2026-11-02 06:00+11:00,harvest,B,North Cove,
      """)

    expect run_command("records closures --brief") == zone_refusal(3, 2)
  })
}

test "other harvests with offsets are judged in the computer's time zone" with scenarios {
  with_example(() => {
    write_closures("""
      North Cove,2026-11-02 00:00-08:00,2026-11-06 23:59-08:00,
      East Bar,2026-11-02,2026-11-06,
      """)
    write_records("""
      2026-11-01 18:00-08:00,harvest,A,East Bar,
      2026-11-06 18:00-08:00,harvest,B,North Cove,
      2026-11-07 00:00-08:00,harvest,C,North Cove,
      2026-11-07 00:00-08:00,harvest,D,East Bar,
      """)

    summary = """
      LOT  VERDICT  TANK  NOTE
      A    barred   -
      B    barred   -
      C    cleared  -
      D    cleared  -

      2 cleared, 0 held, 2 barred

      """
    expect run_command("records closures --brief") == CommandResult { stdout: summary }
  })
}

// A date or a time in a file, as minutes of 1970 on the writer's clock. `length` is a day or a
// minute, and `offset` is in minutes too.
data Written { minute: Int, length: Int = 1, offset: Int? = none }

const day_minutes = 24 * 60

fn random_offset(edit rng: random.Rng) -> Int { [-720, -480, -210, 0, 0, 345, 840][rng.below(7)] }

fn random_limit(edit rng: random.Rng, day: Int) -> Written {
  if rng.below(2) == 0 {
    return Written { minute: day * day_minutes, length: day_minutes }
  }

  offset: Int? = if rng.below(2) == 0 { random_offset(edit rng) } else { none }
  Written { minute: day * day_minutes + rng.below(day_minutes), offset }
}

fn clock_text(minutes: Int) -> Text { "{(minutes / 60).zero_pad(2)}:{(minutes % 60).zero_pad(2)}" }

fn Written.cell(self) -> Text {
  date = "1970-01-{(1 + @minute / day_minutes).zero_pad(2)}"
  if @length == day_minutes { return date }

  suffix: Text = match @offset {
    none => ""
    some(0) => "Z"
    some(offset) => "{if offset < 0 { "-" } else { "+" }}{clock_text(offset.abs())}"
  }

  "{date} {clock_text(@minute % day_minutes)}{suffix}"
}

fn Written.is_at_0000(self) -> Bool { @length == 1 and @minute % day_minutes == 0 }

// The minute in UTC, for a reader who takes a missing offset to be `assumed`.
fn Written.in_utc(self, assumed: Int) -> Int { @minute - (@offset else assumed) }

data WrittenClosure { bed: Int, from: Written, through: Written? }

fn WrittenClosure.covers(self, minute: Int, assumed: Int) -> Bool {
  if @through is some(last) and minute >= last.in_utc(assumed) + last.length { return false }
  minute >= @from.in_utc(assumed)
}

fn WrittenClosure.row(self) -> Text { "B{@bed},{@from.cell()},{@through?.cell() else ""},\n" }

fn trace_harvest(harvest: Written, listed: [WrittenClosure], computer: Int) -> Findings {
  records = records_text(padded_row("{harvest.cell()},harvest,A,b0,"))
  closures = closures_text(listed.map(it => it.row()).join(""))
  local = Zone.from_changes(zone.Offset { seconds: computer * 60, name: "local" }, [])
  trace(records, closures, none, local, hour(999))
}

test "a harvest is refused just if a closure reaches it only at its own offset" (seed: u32) {
  var rng = random.new(seed)
  for _ in 0..50 {
    var listed = List<WrittenClosure>()
    for _ in 0..=rng.below(3) {
      day = 5 + rng.below(5)
      through: Written? = if rng.below(4) == 0 { none } else { random_limit(edit rng, day + 3) }
      listed.push(WrittenClosure { bed: rng.below(2), from: random_limit(edit rng, day), through })
    }

    // The harvest is from B0, in the minute before or after a closure starts or ends somewhere.
    near = listed[rng.below(listed.size)]
    somewhere = random_offset(edit rng)
    edge = if near.through is some(last) and rng.below(2) == 0 {
      last.in_utc(somewhere) + last.length
    } else {
      near.from.in_utc(somewhere)
    }

    minute = edge - rng.below(2)
    computer = random_offset(edit rng)
    offset: Int? = if rng.below(5) == 0 { none } else { random_offset(edit rng) }
    harvest = Written { minute: minute + (offset else computer), offset }

    escaped = listed.find_where(it => {
      it.bed == 0 and it.covers(minute, offset else computer) and not it.covers(minute, computer)
    })

    if listed.find_where(it => it.through?.is_at_0000() == true) is some(at) {
      expect trace_harvest(harvest, listed, computer) fails :closures(problem)
        and problem.line == at + 2
    } else if escaped is some(at) {
      expect trace_harvest(harvest, listed, computer) fails :records(problem)
        and problem.line == 2
        and problem.message.starts_with("closures line {at + 2} ")
    } else {
      is_closed = listed.any(it => it.bed == 0 and it.covers(minute, computer))
      expect level_of(trace_harvest(harvest, listed, computer), "A")
        == if is_closed { barred_level } else { 0 }
    }
  }
}
