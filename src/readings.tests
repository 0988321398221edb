import ./quoting_helpers { Note, first_wrong_line, refused_line, with_notes }

const header = "name,width,interval,low,high,group\n"

fn problem_in(text: Str) -> Text {
  _ = parse(text) catch e { return "{e}" }
  "none"
}

test "spaces around a cell don't make another group" {
  expect parse(header + "x, 4, 2, -1, 9, imu \ny,2,8,0,1,\n") == [
    Reading { name: "x", width: 4, interval: 2, low: -1, high: 9, group: "imu" },
    Reading { name: "y", width: 2, interval: 8, low: 0, high: 1 },
  ]
}

test "every row is read as it was written" (rows: List<(Width, Interval, i32, Bool)>) {
  var text: Text = header, written = List<Reading>()
  for i, (width, interval, low, has_group) in rows {
    high = Int(low) + (1 << width) - 2
    group: Name? = if has_group { "g{i % 2}" } else { none }
    text.add("r{i},{width},{interval},{low},{high},{group else ""}\n")
    written.push(Reading { name: "r{i}", width, interval, low, high, group })
  }

  if rows.is_empty() {
    expect parse(text) fails ListError.empty
  } else {
    expect parse(text) == written
  }
}

test "a name has nothing that C or CSV would need escaped" {
  for byte in u8(0)..=u8(255) {
    is_plain = byte.is_letter() or byte.is_digit() or byte == '_'
    expect (Name.of("a{Char(byte)}") is not none) == is_plain
  }
}

test "only a group of one is lone" {
  text = header + "a,2,1,0,1,x\nb,2,1,0,1,y\nc,2,1,0,1,x\nd,2,1,0,1,x\ne,2,1,0,1,\n"
  expect lone_groups(parse(text)) == ["y"]
}

test "a range has to leave a code for the flag" {
  expect problem_in(header + "a,8,1,0,254,") == "none"
  range = each("0,255", "-9223372036854775808,9223372036854775807")
  expect problem_in(header + "a,8,1,{range},").contains("width is too small")
}

test "a reading that makes no sense is refused, with its line" {
  row = each("a,0,1,0,0,", "a,33,1,0,0,", "a,4,0,0,0,", "a,4,1,1,0,", "a b,4,1,0,0,", ",4,1,0,0,")
  expect problem_in(header + row).contains("line 2")
}

test "a misspelled group column doesn't silently break up the groups" {
  expect problem_in("name,width,interval,low,high,Groups\na,4,1,0,1,imu").contains("group")
}

test "whatever the notes, each line is a reading, or the first wrong line is named" {
  column = [each(Note.all), each(Note.all), each(Note.all), each(Note.all)]
  for text in with_notes([header.trim(), "a,2,1,0,1,", "b,2,1,0,1,", "c,2,1,0,1,"], column) {
    if first_wrong_line(column) is some(wrong) {
      expect refused_line(() => { _ = parse(text) }) == wrong
    } else {
      expect parse(text).map(reading => reading.name) == ["a", "b", "c"]
    }
  }
}

test "a wrong reading is named before a later quote that isn't closed" {
  expect problem_in(header + "a,0,1,0,1,\nb,2,1,0,1,\"\nc,2,1,0,1,\"\n")
    == "width: must be 1 to 32, on line 2"
}
