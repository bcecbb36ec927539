// Which notes a trace has.
import server/scenarios { run_command }
import ./commands { with_example }

test "one lot is traced back through its parents and its tank mates" with scenarios {
  with_example(() => {
    output = run_command("records closures --lot m2").stdout
    expect output.starts_with(
      "LOT  VERDICT  TANK  NOTE\nM2   barred   -\n\n0 cleared, 0 held, 1 barred\n"
    )

    // Each row gives its line in the records, and the lot that it's about.
    rows = output.lines()
      .filter(line => line.starts_with("  "))
      .map(line => line.words().list()[4..6].join(" "))
    expect rows
      == ["3 E1", "4 E2", "8 S1", "10 E2", "11 S1", "11 E2", "12 E2", "13 E3", "14 M1", "15 M2"]
  })
}
