import server/scenarios { CommandResult, run_command, write_file }
import ../legacy { Legacy }

test "encoding the saved samples gives the saved frames" with scenarios {
  with_tool(() => {
    expect run_command(plan_command).exit_code == 0
    expect run_command("encode out/layout.json out/samples.csv")
      == CommandResult { stdout: saved("frames.hex") }
  })
}

test "encode can carry on in the middle of a cycle" with scenarios {
  with_tool(() => {
    expect run_command(plan_command).exit_code == 0
    write_file("log.csv", "volts,x,y,heat\n5,0,1,13\n8,0,1,14\n")
    expect run_command("encode out/layout.json log.csv") == CommandResult { stdout: "56\nf4\n" }
    expect run_command("encode out/layout.json log.csv --first-frame 7")
      == CommandResult { stdout: "d3\n76\n" }
  })
}

test "a slow reading isn't late from one file to the next, in a cycle of 3" with scenarios {
  with_tool(() => {
    write_file("readings.csv", header + "a,6,3,0,9,\nb,6,3,0,9,\nc,6,3,0,9,\n")
    expect run_command(plan_command).exit_code == 0

    // The counter is the top two bits, and then come a, b and c in turn.
    write_file("earlier.csv", "a,b,c\n" + "1,2,3\n".repeat(256))
    write_file("later.csv", "a,b,c\n4,5,6\n4,5,6\n")
    expect run_command("encode out/layout.json earlier.csv")
      == CommandResult { stdout: "01\n42\n83\n".repeat(85) + "01\n" }
    for first_frame in [256, 65_536, 4_294_967_293] {
      expect run_command("encode out/layout.json later.csv --first-frame {first_frame}")
        == CommandResult { stdout: "45\n86\n" }
    }
  })
}

test "encode prints no frame if a cell is bad, even one that isn't due" with scenarios {
  with_tool(() => {
    expect run_command(plan_command).exit_code == 0
    write_file("log.csv", "volts,x,y,heat\n5,0,1,13\n5,,1,14\n")
    expect run_command("encode out/layout.json log.csv")
      == refusal("log.csv: line 3: x isn't a whole number that fits 64 bits")
  })
}

test "a lone reading's missing sample doesn't send the later ones a frame early" with scenarios {
  with_tool(() => {
    write_file("readings.csv", header + "v,8,1,0,200,\n")
    expect run_command(plan_command).exit_code == 0
    write_file("log.csv", "\nv\n1\n3\n\n\n")
    expect run_command("encode out/layout.json log.csv") == CommandResult { stdout: "01\n03\n" }
    write_file("log.csv", "v\n1\n\n3\n")
    expect run_command("encode out/layout.json log.csv")
      == refusal("log.csv: line 3: v isn't a whole number that fits 64 bits")
  })
}

test "ditto marks among the samples are refused, and quotes within a line aren't" with scenarios {
  with_tool(() => {
    write_file("readings.csv", header + "a,8,1,0,200,\nb,8,1,0,200,\n")
    expect run_command("plan readings.csv --frame-bits 16 --out out").exit_code == 0

    write_file("log.csv", [`a,b,note`, `1,2,"`, `3,4,"`, `5,6,x`, ""].join("\n"))
    expect run_command("encode out/layout.json log.csv") == open_quote("log.csv", 2)
    write_file("log.csv", [`a,b,note`, `1,2,x`, "", `3,4,"two`, `lines"`, ""].join("\r\n"))
    expect run_command("encode out/layout.json log.csv") == open_quote("log.csv", 4)

    lines = [`a,"b",note`, `1,2,"sun, then shade"`, `3,4,""""`, `"5",201,"a 3"" panel"`]
    write_file("log.csv", lines.join("\r\n"))
    expect run_command("encode out/layout.json log.csv")
      == CommandResult { stdout: "0102\n0304\n05ff\n" }
  })
}

test "encode refuses a layout that was edited to break a rule" with scenarios {
  with_tool(() => {
    expect run_command(plan_command).exit_code == 0
    write_file("edited.json", saved("layout.json").replace(`"offset": 6`, `"offset": 5`))
    expect run_command("encode edited.json out/samples.csv")
      == refusal("edited.json: x and y share a bit in the same frame")
  })
}

test "encode prints nothing if the old decoder doesn't read it back" with scenarios {
  with_tool(() => {
    expect run_command(plan_command).exit_code == 0
    Legacy.decode.answer_next([])
    expect run_command("encode out/layout.json out/samples.csv --first-frame 300")
      == refusal("the old decoder didn't read back what was put in frame 300")
  })
}
