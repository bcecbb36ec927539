import zone { Zone }
import server/scenarios { run_command }
import ./commands { refusal, with_example }
import ./fixtures { findings_of }
import ./report

test "asking for a merged lot gives the verdict of the lot that it's in" with scenarios {
  with_example(() => {
    output = run_command("records closures --lot E3 --lot M1").stdout
    expect output.contains("0 cleared, 0 held, 1 barred\n\nE3 was merged into M1.\n\nM1 is barred")
    expect run_command("records closures --lot X") == refusal(1, "the records have no lot named X")
  })
}

test "an ended lot is left out with all that was merged into it, but not what was split off" {
  findings = findings_of([
    "01 01:00,merge,mix,b;bad,",
    "01 02:00,merge,a,a;mix,",
    "01 03:00,split,part,a,",
    "01 04:00,end,a,,",
  ])

  expect current_lots(findings) == ["good", "part"]

  traced = report.lot_lineage(findings, "a", Zone.new_utc())
  expect traced.starts_with("a has ended.\n") and traced.contains("harvested from Flats")
  expect traced.ends_with("ended, with nothing left\n")
}
