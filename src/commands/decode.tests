import server/scenarios { CommandResult, run_command, write_file }

test "decode prints what it could read, and fails if that isn't everything" with scenarios {
  with_tool(() => {
    expect run_command(plan_command).exit_code == 0
    stdout = "line,turn,reading,value\n1,1,volts,out_of_range\n1,1,heat,14\n"
    write_file("pass.hex", "f4\n")
    expect run_command("decode out/layout.json pass.hex") == CommandResult { stdout }

    write_file("pass.hex", "f4\nzz\n")
    stderr = "pass.hex: line 2: it isn't hex\nbeacon: pass.hex: not all of it could be read\n"
    expect run_command("decode out/layout.json pass.hex")
      == CommandResult { exit_code: 1, stdout, stderr }
  })
}

test "decode reports every problem, and doesn't take a missing log for an empty one"
    with scenarios {
  with_tool(() => {
    expect run_command(plan_command).exit_code == 0
    expect run_command("decode out/layout.json pass.hex")
      == refusal("pass.hex: no such file or folder")

    write_file("pass.hex", "f4f4\n 8b\t\n")
    expect run_command("decode out/layout.json pass.hex") == CommandResult {
      exit_code: 1,
      stdout: "line,turn,reading,value\n2,1,volts,0\n2,1,heat,damaged\n",
      stderr: """
        pass.hex: line 1: it's the wrong length for this layout
        pass.hex: line 2: heat is damaged
        beacon: pass.hex: not all of it could be read

        """,
    }
  })
}
