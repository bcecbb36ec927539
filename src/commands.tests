// Helpers for the tests that run the real main on a simulated machine. Those tests are beside the
// others on their subject.
import server/scenarios { CommandResult, run_command, write_file }
import ./fixtures { closures_text, records_text }
import ./main
import ./stories { Model, ModelClosure }

pub const example_records: [u8] = embed "../example/records.csv"
pub const example_closures: [u8] = embed "../example/closures.csv"
const example_places: [u8] = embed "../example/places.csv"

pub const rain_closure = "North Cove,2026-11-02,2026-11-06,44"

// Runs a test's commands on a machine that has the example's files, some time after its records.
pub fn with_example(scene: fn()) {
  files = [("records", example_records), ("closures", example_closures), ("places", example_places)]
  scenarios.run(main.main, autostart: false, files: files, scene)
}

pub fn write_records(rows: Str) { write_file("records", records_text("{rows}\n")) }

pub fn write_closures(rows: Str) { write_file("closures", closures_text("{rows}\n")) }

pub fn write_places(rows: Str) { write_file("places", "kind,name\n{rows}\n") }

pub fn write_story(hours: [Text], listed: [ModelClosure]) {
  (records, closures) = stories.files(hours, listed)
  write_file("records", records)
  write_file("closures", closures)
}

pub fn refusal(exit_code: Int, message: Str) -> CommandResult {
  CommandResult { exit_code, stderr: "lot-tracer: {message}\n" }
}

// Runs the command, and expects the model's verdicts on these lots, in the summary and again above
// each history.
pub fn expect_report(arguments: Str, model: Model, lots: [Int]) {
  outcome = run_command(arguments)
  expect outcome.exit_code == 0 and outcome.stderr == ""
  expect stories.printed_summary(outcome.stdout) == model.summary(lots)

  histories = outcome.stdout.split_text("\n\n").list()[2..]
  expect histories.size == lots.size
  for at, lot in lots { expect histories[at].starts_with(model.heading(lot)) }
}
