// Compares the whole tracer, from the text of the files, with the model in stories.tests.
import random
import ./report
import ./stories { ModelClosure, barred_level, random_closure, random_story }

fn trace_story(hours: [Text], listed: [ModelClosure]) -> Findings {
  (records, closures) = (stories.records_text(hours), stories.closures_text(listed))
  trace(records, closures, none, Zone.new_utc(), Moment.epoch() + 999h)
}

fn level_of(findings: Findings, lot: Str) -> Int? {
  match try findings.stock.restriction_of(lot) {
    :cleared => 0
    :held(hours) => hours
    :barred => barred_level
  }
}

test "the verdicts match the model's after each hour, in whatever order hours are listed" (
  seed: u32,
) {
  var rng = random.new(seed)
  story = random_story(edit rng)
  for hour, model in story.models {
    var so_far = copy story.hours[..hour + 1]
    rng.shuffle(edit so_far)
    findings = trace_story(so_far, story.closures)
    expect findings.stock.lots.size == model.lots.size
    for at, lot in model.lots {
      expect level_of(findings, "L{at}") == if lot.merged_into is none { lot.level } else { none }
    }

    printed = report.summary(findings, findings.stock.lots.keys())
    expect stories.printed_summary(printed) == model.summary(model.all_lots())
  }
}

test "a made-up row is accepted if it could be true, and otherwise refused by its line" (
  seed: u32,
) {
  var rng = random.new(seed)
  story = random_story(edit rng)
  for hour in 0..story.hours.size by 3 {
    (cells, could_be) = story.models[hour].wild_row(edit rng)
    so_far = story.hours[..hour + 1] + ["{stories.time_text(hour)},{cells}\n"]
    if could_be {
      expect trace_story(so_far, story.closures) succeeds
    } else {
      row_line = stories.records_text(so_far).count("\n")
      expect trace_story(so_far + story.hours[hour + 1..], story.closures) fails :records(problem)
        and problem.line == row_line
    }
  }
}

test "entering one more closure never eases any lot" (seed: u32) {
  var rng = random.new(seed)
  story = random_story(edit rng)
  before = trace_story(story.hours, story.closures)
  after = trace_story(story.hours, story.closures + [random_closure(edit rng)])
  for lot, _ in before.stock.lots {
    level = level_of(before, lot) else continue
    expect level_of(after, lot) is some(new_level) and new_level >= level
  }
}

test "a history ends in its lot's verdict, and leads back to a harvest that explains it" (
  seed: u32,
) {
  var rng = random.new(seed)
  story = random_story(edit rng)
  findings = trace_story(story.hours, story.closures)
  for lot, own in findings.history.lots {
    verdict = findings.stock.restriction_of(lot) else continue
    expect own.notes.last()?.restriction == verdict
    expect verdict is :cleared or findings.history.lineage(lot).any(((about, note)) => {
      note.restriction == verdict
        and note.text.starts_with("harvested")
        and own.cause.starts_with("lot {about} ")
    })
  }
}
