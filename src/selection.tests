// Which lots are reported, with --lot and without.
import server/scenarios { run_command }
import ./commands { refusal, with_example }

test "asking for a merged lot gives the verdict of the lot that it's in" with scenarios {
  with_example(() => {
    output = run_command("records closures --lot E3 --lot M1").stdout
    expect output.contains("0 cleared, 0 held, 1 barred\n\nE3 was merged into M1.\n\nM1 is barred")
    expect run_command("records closures --lot X") == refusal(1, "the records have no lot named X")
  })
}
