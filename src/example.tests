// The files in example/ give the reports that are shown for them.
import server/scenarios { CommandResult, run_command, write_file }
import ./commands { example_closures, with_example, write_closures }

const readme: [u8] = embed "../README.md"
const example_folder = embed "../example/"
const example_report: [u8] = embed "../example/report.txt"
const example_sales: [u8] = embed "../example/sales.csv"
const example_recall: [u8] = embed "../example/recall.txt"

const example_summary = """
  LOT  VERDICT  TANK  NOTE
  N1   cleared  -
  E1   cleared  -
  E2   -        -     merged into M1
  N2   held     -     needs 44 h of purification
  S1   barred   T2
  E3   -        -     merged into M1
  M1   barred   -
  M2   barred   -

  2 cleared, 1 held, 3 barred

  """

test "the example's verdicts" with scenarios {
  with_example(() => {
    expect run_command("records closures --brief") == CommandResult { stdout: example_summary }
  })
}

test "the example's histories" with scenarios {
  with_example(() => {
    expect run_command("records closures") == CommandResult { stdout: example_report.utf8_lossy() }
  })
}

test "the example's list of places leaves its report as it is" with scenarios {
  with_example(() => {
    expect run_command("records closures --places places")
      == CommandResult { stdout: example_report.utf8_lossy() }
  })
}

test "the example's sales are recalled and explained once its closures are entered" with scenarios {
  with_example(() => {
    write_file("records", example_sales)
    write_closures("")
    expect run_command("records closures --brief").stdout.ends_with("1 cleared, 0 held, 0 barred\n")

    write_file("closures", example_closures)
    expect run_command("records closures --places places --recall")
      == CommandResult { stdout: example_recall.utf8_lossy() }
  })
}

test "each command in the README prints what's shown, from files that are shown" with scenarios {
  text = readme.utf8_lossy()
  shown = text.split_text("    TZ=UTC out/lot-tracer ").list()[1..]
  expect shown.size == text.count(" out/lot-tracer example/") and shown.size > 0
  with_example(() => {
    for (name, contents) in example_folder {
      write_file(name, contents)
      if shown.any(part => part.lines()[0].contains(name)) {
        expect text.contains("```\n{contents.utf8_lossy()}```")
      }
    }

    for part in shown {
      [command, printed, ..] = part.split_text("```\n").list() else panic("its output follows")
      expect run_command("TZ=UTC {command.trim().replace("example/", "")}")
        == CommandResult { stdout: printed }
    }
  })
}
