// The command line, and the exit code for each way that a run can fail.
import server/scenarios { run_command, start_command }
import ./commands { rain_closure, refusal, with_example, write_closures, write_records }

test "a mistake in either file gives no verdicts" with scenarios {
  with_example(() => {
    write_records("2020-01-01 06:00,harvest,A,Cove,\n2020-01-01 05:00,split,B,A,")
    expect run_command("records closures")
      == refusal(1, "records:3: there's no lot named A at that time")

    write_closures("Cove,2020-01-02,2020-01-01,")
    expect run_command("records closures")
      == refusal(1, "closures:2: the closure ends before it starts")
    expect run_command("closures records")
      == refusal(1, "closures:1: the header needs the columns time,event,lot,from,tank")
  })
}

test "a run that can't start exits with 2" with scenarios {
  with_example(() => {
    expect run_command("records x") == refusal(2, "\"x\": no such file or folder")
    expect run_command("records closures --places x") == refusal(2, "\"x\": no such file or folder")
    expect run_command("records").exit_code == 2
    expect run_command("TZ=Nowhere/Land records closures").exit_code == 2
  })
}

test "a reader that goes away ends the tool with 141" with scenarios {
  with_example(() => {
    process = start_command("records closures")
    process.close_output()
    expect process.wait_for_exit(1m) == 141
  })
}

test "--recall can't be given with --lot" with scenarios {
  with_example(() => {
    outcome = run_command("records closures --recall --lot N1")
    expect outcome.exit_code == 2 and outcome.stdout == ""
    expect outcome.stderr.contains("--recall can't be used with --lot")
  })
}

test "--recall with --lot is refused even if there's nothing to recall" with scenarios {
  with_example(() => {
    write_closures(rain_closure)
    write_records("2026-11-03 06:00,harvest,A,North Cove,,,\n2026-11-03 08:00,enter,A,,T1,,")
    outcome = run_command("records closures --recall --lot A")
    expect outcome.exit_code == 2 and outcome.stdout == "" and outcome.stderr.contains("--lot")
  })
}
