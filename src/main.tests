// These tests run the real main on a simulated machine.
import random
import server/scenarios { CommandResult, run_command, start_command, write_file }
import ./commands {
  example_closures, expect_report, refusal, with_example, write_closures, write_records,
  write_story,
}
import ./stories

const example_report: [u8] = embed "../example/report.txt"
const example_sales: [u8] = embed "../example/sales.csv"
const example_recall: [u8] = embed "../example/recall.txt"

const example_summary = """
  LOT  VERDICT  TANK  NOTE
  N1   cleared  -
  E1   cleared  -
  E2   -        -     merged into M1
  N2   held     -     needs 44 h of purification
  S1   barred   T2
  E3   -        -     merged into M1
  M1   barred   -
  M2   barred   -

  2 cleared, 1 held, 3 barred

  """

test "the example's verdicts" with scenarios {
  with_example(() => {
    expect run_command("records closures --brief") == CommandResult { stdout: example_summary }
  })
}

test "the example's histories" with scenarios {
  with_example(() => {
    expect run_command("records closures") == CommandResult { stdout: example_report.utf8_lossy() }
  })
}

test "the example's list of places leaves its report as it is" with scenarios {
  with_example(() => {
    expect run_command("records closures --places places")
      == CommandResult { stdout: example_report.utf8_lossy() }
  })
}

test "the example's sales are recalled and explained once its closures are entered" with scenarios {
  with_example(() => {
    write_file("records", example_sales)
    write_closures("")
    expect run_command("records closures --brief").stdout.ends_with("1 cleared, 0 held, 0 barred\n")

    write_file("closures", example_closures)
    expect run_command("records closures --places places --recall")
      == CommandResult { stdout: example_recall.utf8_lossy() }
  })
}

test "one lot is traced back through its parents and its tank mates" with scenarios {
  with_example(() => {
    output = run_command("records closures --lot m2").stdout
    expect output.starts_with(
      "LOT  VERDICT  TANK  NOTE\nM2   barred   -\n\n0 cleared, 0 held, 1 barred\n"
    )

    // Each row gives its line in the records, and the lot that it's about.
    rows = output.lines()
      .filter(line => line.starts_with("  "))
      .map(line => line.words().list()[4..6].join(" "))
    expect rows
      == ["3 E1", "4 E2", "8 S1", "10 E2", "11 S1", "11 E2", "12 E2", "13 E3", "14 M1", "15 M2"]
  })
}

test "asking for a merged lot gives the verdict of the lot that it's in" with scenarios {
  with_example(() => {
    output = run_command("records closures --lot E3 --lot M1").stdout
    expect output.contains("0 cleared, 0 held, 1 barred\n\nE3 was merged into M1.\n\nM1 is barred")
    expect run_command("records closures --lot X") == refusal(1, "the records have no lot named X")
  })
}

test "a closure that's entered late reaches every descendant" with scenarios {
  with_example(() => {
    write_closures("")
    expect run_command("records closures --brief").stdout.ends_with("6 cleared, 0 held, 0 barred\n")

    // E1 and E2 come from this harvest. E2 passes it to S1 in a tank, and to M1 and M2 by a merge.
    write_closures("east  BAR,2026-11-02,2026-11-02,24")
    expect run_command("records closures --brief").stdout.ends_with("2 cleared, 4 held, 0 barred\n")
  })
}

test "a mistake in either file gives no verdicts" with scenarios {
  with_example(() => {
    write_records("2020-01-01 06:00,harvest,A,Cove,\n2020-01-01 05:00,split,B,A,")
    expect run_command("records closures")
      == refusal(1, "records:3: there's no lot named A at that time")

    write_closures("Cove,2020-01-02,2020-01-01,")
    expect run_command("records closures")
      == refusal(1, "closures:2: the closure ends before it starts")
    expect run_command("closures records")
      == refusal(1, "closures:1: the header needs the columns time,event,lot,from,tank")
  })
}

test "a run that can't start exits with 2" with scenarios {
  with_example(() => {
    expect run_command("records x") == refusal(2, "\"x\": no such file or folder")
    expect run_command("records closures --places x") == refusal(2, "\"x\": no such file or folder")
    expect run_command("records").exit_code == 2
    expect run_command("TZ=Nowhere/Land records closures").exit_code == 2
  })
}

test "a reader that goes away ends the tool with 141" with scenarios {
  with_example(() => {
    process = start_command("records closures")
    process.close_output()
    expect process.wait_for_exit(1m) == 141
  })
}

test "--recall can't be given with --lot" with scenarios {
  with_example(() => {
    outcome = run_command("records closures --recall --lot N1")
    expect outcome.exit_code == 2 and outcome.stdout == ""
    expect outcome.stderr.contains("--recall can't be used with --lot")
  })
}

test "the printed verdicts and totals match the model's" (seed: u32) with scenarios {
  var rng = random.new(seed)
  story = stories.random_story(edit rng)
  hour = rng.below(story.hours.size)
  model = story.models[hour]
  asked = rng.choice(model.all_lots())
  with_example(() => {
    write_story(story.hours[..hour + 1], story.closures)
    expect_report("records closures", model, model.reported_lots())

    var lot = asked else return
    var chain: List<Int> = [lot]
    while model.lots[lot].merged_into is some(into) {
      lot = into
      chain.push(lot)
    }

    expect_report("records closures --lot l{chain[0]}", model, chain)
  })
}
