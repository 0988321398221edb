import server/scenarios { CommandResult, run_command, write_file }

test "table prints what plan saved" with scenarios {
  with_tool(() => {
    expect run_command(plan_command).exit_code == 0
    expect run_command("table out/layout.json") == CommandResult { stdout: saved("layout.c") }
  })
}

test "table follows an edited layout, and leaves the saved table alone" with scenarios {
  old_table = each(battery_table(5000), "")
  with_tool(() => {
    write_file("out/layout.json", battery_layout(5500))
    write_file("out/layout.c", old_table)
    expect run_command("table out/layout.json") == CommandResult { stdout: battery_table(5500) }
    expect saved("layout.c") == old_table
  })
}

test "table refuses a layout that breaks a rule" with scenarios {
  with_tool(() => {
    write_file("edited.json", battery_layout(5000).replace(`"period": 1`, `"period": 1, "x": 0`))
    expect run_command("table edited.json") == run_command("encode edited.json log.csv")
    write_file("edited.json", battery_layout(5000).replace(`"offset": 0`, `"offset": 5`))
    expect run_command("table edited.json")
      == refusal("edited.json: battery_mv lies on the counter or past the frame's end")
  })
}
