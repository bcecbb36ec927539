import server/scenarios { run_command, write_file }
import ./commands {
  example_records, rain_closure, refusal, with_example, write_closures, write_records,
}

test "each kind of contradiction is explained, and gives no verdicts" with scenarios {
  (cells, message) = each(
    ("harvest,E2,East Bar,", "there's already a lot named E2"),
    ("split,X,E2,", "lot E2 has already been merged into M1"),
    ("enter,S1,,T1", "lot S1 is still in tank T2"),
    ("leave,S1,,T1", "lot S1 isn't in tank T1"),
    ("merge,X,N1;S1,", "lot S1 isn't in the same place as the lots that it's merged with"),
    ("start,,,T1", "tank T1 is already running, so a stop is missing"),
    ("check,,,T2", "tank T2 isn't running, so a start is missing"),
    ("end,S1,,", "lot S1 is in tank T2, but the tank column is blank"),
    ("end,N1,,T1", "lot N1 isn't in tank T1"),
  )

  with_example(() => {
    write_file("records", "{example_records.utf8_lossy()}2026-11-06 06:00,{cells}\n")
    expect run_command("records closures") == refusal(1, "records:18: {message}")
  })
}

test "no row may use an ended lot or its name" with scenarios {
  (ended, taken) = ("lot N1 has already ended", "there's already a lot named N1")
  (cells, message) = each(
    ("harvest,n1,East Bar,", taken),
    ("split,N1,E1,", taken),
    ("merge,N1,E1;N2,", taken),
    ("split,X,N1,", ended),
    ("merge,N1,E1;N1,", ended),
    ("enter,N1,,T1", ended),
    ("leave,N1,,T1", ended),
    ("end,N1,,", ended),
  )

  with_example(() => {
    rows = "2026-11-06 06:00,end,N1,,\n2026-11-06 06:00,{cells}\n"
    write_file("records", "{example_records.utf8_lossy()}{rows}")
    expect run_command("records closures") == refusal(1, "records:19: {message}")
  })
}

test "a wrong shipment or end is refused, with --recall or without" with scenarios {
  options = each("--brief", "--recall --brief")
  (rows, message) = each(
    (
      ["08:00,enter,A,,T1,,", "10:00,ship,A,,,Pier 9,3 bags"],
      "4: lot A is in tank T1, but the tank column is blank",
    ),
    (["10:00,end,A,,,,", "10:00,ship,A,,,Pier 9,3 bags"], "4: lot A has already ended"),
    (
      ["10:00,end,A,,,Pier 9,20 bags", "11:00,start,,,T1,,"],
      "3: the customer column has to be blank for end",
    ),
  )

  with_example(() => {
    write_closures(rain_closure)
    write_records("""
      2026-11-03 06:00,harvest,A,North Cove,,,20 bags
      2026-11-03 {rows[0]}
      2026-11-03 {rows[1]}
      """)

    expect run_command("records closures {options}") == refusal(1, "records:{message}")
  })
}
