import server/scenarios { CommandResult, read_file, run_command, write_file }

test "plan writes the layout and its sample frames" with scenarios {
  with_tool(() => {
    report = """
      A cycle is 2 frames of 8 bits, with 1 for the counter.

      reading  bits  period  phase  interval  group
      volts     1-3       1      0         1
      x         4-5       2      0         2  spin
      y         6-7       2      0         5  spin
      heat      4-7       2      1         2

      The old decoder read back all 12 sample frames.
      On the hand-made layout, both encoders gave the same bytes for 48 frames.

      """
    expect run_command(plan_command) == CommandResult { stdout: report }
    expect layout_text.from_json(saved("layout.json")).cycle == 2
    expect saved("layout.c").contains(`{"heat", 4, 4, 2, 1, 10, 20}`)
    expect saved("samples.csv").starts_with("volts,x,y,heat\n0,2,-1,9\n0,2,-1,9\n")
    expect saved("frames.hex").starts_with("0c\n8f\n")
  })
}

test "a frame that's too small is refused, with a size that would do" with scenarios {
  with_tool(() => {
    expect run_command("plan readings.csv --frame-bits 6 --out out")
      == refusal("readings.csv: found no layout in 6 bits, but 8 would do")
    expect read_file("out/layout.json") is none
  })
}

test "wide readings share their bits, even if their turns have to interlock" with scenarios {
  set_time_limit(120s)  // A refusal searches in full at several sizes.
  (intervals, needed) = each(
    (List.filled(1, 3) + List.filled(5, 8), 35),
    (List.filled(8, 16) + List.filled(10, 20), 39),
  )

  with_tool(() => {
    rows = List.filled_by(intervals.size, i => "r{i},32,{intervals[i]},0,1000,\n")
    write_file("r.csv", header + rows.join(""))
    for bits in [64, needed] {
      expect run_command("plan r.csv --frame-bits {bits} --out in_{bits}").exit_code == 0
    }

    expect run_command("plan r.csv --frame-bits {needed - 1} --out out")
      == refusal("r.csv: found no layout in {needed - 1} bits, but {needed} would do")
  })
}

test "readings that fit no frame are refused, with no size" with scenarios {
  with_tool(() => {
    write_file("readings.csv", header + List.filled_by(65, i => "r{i},32,1,0,1,\n").join(""))
    expect run_command(plan_command) == refusal("readings.csv: found no layout, even in 2048 bits")
  })
}

test "mistakes in the readings or the command line are reported" with scenarios {
  with_tool(() => {
    write_file("readings.csv", header)
    expect run_command(plan_command) == refusal("readings.csv: there are no readings")
    write_file("readings.csv", header + "a,2,1,0,1,\na,2,1,0,1,\n")
    expect run_command(plan_command) == refusal("readings.csv: two readings are named a")
    expect run_command("plan x --frame-bits 8 --out out") == refusal("x: no such file or folder")
    expect run_command("plan readings.csv --frame-bits 2049 --out out").exit_code == 2
  })
}

test "a repeated name is reported, whatever the frame size" with scenarios {
  frame_bits = each(1, 16, 24, 2048)
  more = List.filled_by(each(0, 65), i => "r{i},32,1,0,1,\n").join("")  // 65 fit no frame.
  with_tool(() => {
    write_file("readings.csv", header + "mode,8,1,0,5,\nvolt,8,1,0,200,\n{more}mode,8,1,0,5,\n")
    expect run_command("plan readings.csv --frame-bits {frame_bits} --out out")
      == refusal("readings.csv: two readings are named mode")
  })
}

test "a misspelled group gets a warning" with scenarios {
  with_tool(() => {
    write_file("readings.csv", header + "x,2,1,0,1,spin\ny,2,1,0,1,spin\nz,2,1,0,1,Spin\n")
    outcome = run_command(plan_command)
    expect outcome.exit_code == 0
    expect outcome.stderr == "beacon: warning: only one reading is in the group Spin\n"
  })
}
