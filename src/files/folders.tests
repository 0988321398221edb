import server/scenarios { check_all_or_nothing, check_concurrent, read_file, run_command }

test "an earlier layout is never replaced" with scenarios {
  with_tool(() => {
    expect run_command(plan_command).exit_code == 0
    before = saved("layout.json")
    expect run_command("plan readings.csv --frame-bits 16 --out out")
      == refusal("out: it already exists")
    expect saved("layout.json") == before
  })
}

test "revise never replaces the layout that's in orbit" with scenarios {
  in_orbit(dose_for_amp, () => {
    expect run_command("revise a/layout.json readings.csv --out a")
      == refusal("a: it already exists")
    expect read_file("a/layout.json") == orbit_layout
  })
}

test "whatever fails, the folder is whole or missing" with scenarios {
  with_tool(() => check_all_or_nothing(plan_command))
}

test "whatever fails, a revised folder is whole or missing" with scenarios {
  in_orbit(dose_for_amp, () => check_all_or_nothing(revise_command))
}

test "two plans for one folder don't mix their files" with scenarios {
  with_tool(() => check_concurrent(plan_command, "plan readings.csv --frame-bits 16 --out out"))
}

test "a revision and a plan for one folder don't mix their files" with scenarios {
  in_orbit(dose_for_amp, () => {
    check_concurrent(revise_command, "plan readings.csv --frame-bits 32 --out out")
  })
}
