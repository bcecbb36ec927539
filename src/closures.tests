import server/scenarios { run_command }
import ./commands { with_example, write_closures }
import ./fixtures { hour }

fn boundary(n: Int) -> Boundary { Boundary { moment: hour(n) } }

test "a closure covers its first moment, and not the one at which the bed reopens" {
  closures = [Closure { line: 2, from: boundary(10), reopens: boundary(20), purify_hours: 44 }]
  expect harvest_restriction(closures, hour(10) - 1s) == :cleared
  expect harvest_restriction(closures, hour(10)) == :held(44)
  expect harvest_restriction(closures, hour(20) - 1s) == :held(44)
  expect harvest_restriction(closures, hour(20)) == :cleared
}

test "the strictest of overlapping closures applies, in any order" {
  closures = [
    Closure { line: 2, from: boundary(30), reopens: none, purify_hours: none },
    Closure { line: 2, from: boundary(10), reopens: boundary(40), purify_hours: 48 },
    Closure { line: 2, from: boundary(0), reopens: boundary(20), purify_hours: 24 },
  ]

  for listed in [copy closures[..], closures.reversed()] {
    expect harvest_restriction(listed, hour(5)) == :held(24)
    expect harvest_restriction(listed, hour(15)) == :held(48)
    expect harvest_restriction(listed, hour(35)) == :barred
    expect harvest_restriction(listed, hour(9_000_000)) == :barred
  }
}

expect harvest_restriction([], hour(0)) == :cleared

test "a closure that's entered late reaches every descendant" with scenarios {
  with_example(() => {
    write_closures("")
    expect run_command("records closures --brief").stdout.ends_with("6 cleared, 0 held, 0 barred\n")

    // E1 and E2 come from this harvest. E2 passes it to S1 in a tank, and to M1 and M2 by a merge.
    write_closures("east  BAR,2026-11-02,2026-11-02,24")
    expect run_command("records closures --brief").stdout.ends_with("2 cleared, 4 held, 0 barred\n")
  })
}
