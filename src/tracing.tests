// Compares the whole tracer, from the text of the files, with the model in stories.tests.
import random
import ./fixtures { padded_row, records_text }
import ./lineage
import ./report
import ./restriction { Restriction }
import ./selection
import ./stories { ModelClosure, barred_level, random_closure, random_story }

pub fn trace_story(hours: [Text], listed: [ModelClosure]) -> Findings {
  (records, closures) = stories.files(hours, listed)
  trace(records, closures, none, Zone.new_utc(), Moment.epoch() + 999h)
}

pub fn as_level(restriction: Restriction) -> Int {
  match restriction {
    :cleared => 0
    :held(hours) => hours
    :barred => barred_level
  }
}

pub fn level_of(findings: Findings, lot: Str) -> Int? {
  findings.stock.restriction_of(lot).map(as_level)
}

test "the verdicts match the model's after each hour, in whatever order hours are listed" (
  seed: u32,
) {
  var rng = random.new(seed)
  story = random_story(edit rng)
  for hour, model in story.models {
    var so_far = copy story.hours[..hour + 1]
    rng.shuffle(edit so_far)
    findings = trace_story(so_far, story.closures)
    expect findings.stock.lots.size == model.lots.size
    for at, lot in model.lots {
      expect level_of(findings, "L{at}") == if model.has(at) { lot.level } else { none }
    }

    expect findings.shipments.map(it => as_level(it.restriction))
      == model.shipments.map(it => it.level)

    printed = report.summary(findings, selection.current_lots(findings))
    expect stories.printed_summary(printed) == model.summary(model.reported_lots())
  }
}

test "a made-up row is accepted if it could be true, and otherwise refused by its line" (
  seed: u32,
) {
  var rng = random.new(seed)
  story = random_story(edit rng)
  for hour in 0..story.hours.size by 3 {
    (cells, could_be) = story.models[hour].wild_row(edit rng)
    so_far = story.hours[..hour + 1] + [padded_row("{stories.time_text(hour)},{cells}")]
    if could_be {
      expect trace_story(so_far, story.closures) succeeds
    } else {
      row_line = records_text(so_far.join("")).count("\n")
      expect trace_story(so_far + story.hours[hour + 1..], story.closures) fails :records(problem)
        and problem.line == row_line
    }
  }
}

test "entering one more closure never eases any lot or shipment" (seed: u32) {
  var rng = random.new(seed)
  story = random_story(edit rng)
  before = trace_story(story.hours, story.closures)
  after = trace_story(story.hours, story.closures + [random_closure(edit rng)])
  for lot, _ in before.stock.lots {
    level = level_of(before, lot) else continue
    expect level_of(after, lot) is some(new_level) and new_level >= level
  }

  for at, shipment in before.shipments {
    expect as_level(after.shipments[at].restriction) >= as_level(shipment.restriction)
  }
}

test "a history ends in its lot's verdict, and leads back to a harvest that explains it" (
  seed: u32,
) {
  var rng = random.new(seed)
  story = random_story(edit rng)
  findings = trace_story(story.hours, story.closures)
  for lot, own in findings.history.lots {
    verdict = findings.stock.restriction_of(lot) else continue
    expect own.notes.last()?.restriction == verdict
    expect verdict is :cleared or lineage.of_lot(findings.history, lot).any(((about, note)) => {
      note.restriction == verdict
        and note.text.starts_with("harvested")
        and own.notes.last()?.cause is some(cause)
        and cause.value.starts_with("lot {about} ")
    })
  }
}
