import server/scenarios { CommandResult, run_command, write_file }
import ../legacy { Legacy }

const hand_header = "mode,battery_mv,battery_ma,gyro_x,gyro_y,gyro_z,mag_x,mag_y,mag_z,sun_face,"
  + "temp_battery,temp_radio,temp_panel,resets,antenna_out,uptime_s,rssi_dbm\n"

const hand_row = "1,7400,-150,1,2,3,10,20,30,2,15,25,40,3,1,86400,-90\n"

test "compare takes the students' own samples" with scenarios {
  layout = c_tables.hand_layout()
  with_tool(() => {
    write_file("log.csv", samples.to_csv(layout, List.filled(8, List.filled(layout.slots.size, 3))))
    expect run_command("compare log.csv") == CommandResult {
      stdout: "On the hand-made layout, both encoders gave the same bytes for 8 frames.\n",
    }
  })
}

test "compare needs a row for every turn, and an empty line isn't one" with scenarios {
  count = each(0..=9)
  with_tool(() => {
    rows = hand_row.repeat(count / 2) + "\n" + hand_row.repeat(count - count / 2)
    write_file("log.csv", hand_header + rows)
    expect run_command("compare log.csv")
      == if count < 8 {
        refusal("it takes at least 8 rows to compare the whole cycle, but the file has {count}")
      } else {
        CommandResult {
          stdout: "On the hand-made layout, both encoders gave the same bytes for {count} frames.\n",
        }
      }
  })
}

test "compare reports a bad cell before it counts the rows" with scenarios {
  with_tool(() => {
    write_file("log.csv", hand_header + hand_row.replace("7400", ""))
    expect run_command("compare log.csv")
      == refusal("log.csv: line 2: battery_mv isn't a whole number that fits 64 bits")
  })
}

test "compare fails if the encoders differ only in a file's last row" with scenarios {
  layout = c_tables.hand_layout()
  values = List.filled(100, List.filled(layout.slots.size, 3))
  with_tool(() => {
    write_file("log.csv", samples.to_csv(layout, values))
    for frame in frames.encode_all(layout, values[..99]) { Legacy.encode.answer_next(frame) }
    Legacy.encode.answer_next([])
    expect run_command("compare log.csv")
      == refusal("the old encoder gives other bytes for frame 99")
  })
}
