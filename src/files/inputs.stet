// Reads the files on the command line, and has the terms in which claims say what was read.
part of main

// Reading this file gave this text.
spec fn was_read(file: cli.File, text: Str) -> Bool {
  any io.read_text(path, _) returned contents { path == file.path() and contents == text }
}

spec fn has_layout(file: cli.File, layout: Layout) -> Bool {
  any layout_text.from_json(text) returned parsed { was_read(file, text) and parsed == layout }
}

spec fn has_samples(file: cli.File, layout: Layout, values: [Sample]) -> Bool {
  any samples.from_csv(given, text) returned parsed {
    was_read(file, text) and given == layout and parsed == values
  }
}

// Reads a file, and puts its name before whatever is wrong with it.
fn load<T: Owned, E: Shown>(file: cli.File, parse: fn(Str) -> T fails E) -> T {
  text = with_plain_errors(() => io.read_text(file.path()))
  parse(text) catch e { fail Failure { message: "{file.text()}: {e}" } }
}

// Has a file's error show the path without quotes, as the other messages do.
fn with_plain_errors<T: Owned>(look: fn() -> T fails io.Error) -> T {
  look() catch e { fail Failure { message: e.unquoted() } }
}
