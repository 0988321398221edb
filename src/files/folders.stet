// The folder that `plan` and `revise` write, and the checks that have to pass first.
part of main

spec fn is_folder_of(
  files: [(Str, Text)],
  layout: Layout,
  values: [Sample],
  sent: [Frame],
) -> Bool {
  files == [
    ("layout.json", layout_text.to_json(layout)),
    ("layout.c", layout_text.to_c(layout)),
    ("samples.csv", samples.to_csv(layout, values)),
    ("frames.hex", frames.to_hex(sent)),
  ]
}

// Tries the layout on the old C code, and saves its folder if that passes. A revision is also tried
// with the table of its `base`. Returns a summary of the checks.
fn check_and_save(folder: cli.File, layout: Layout, base: Layout? = none) -> Text {
  warn_of_lone_groups(layout)

  values = samples.generate(layout)
  encoded = cross_check.verified_frames(layout, values)
  if base is some(earlier) {
    cross_check.check_earlier_station(earlier, layout, values, encoded)
  }

  comparison = compare(none)

  save_new_folder(folder, folder_files(layout, values, encoded))
  "The old decoder read back all {encoded.size} sample frames.\n{comparison}"
}

fn warn_of_lone_groups(layout: Layout) {
  for group in readings.lone_groups(layout.slots.map(slot => slot.reading)) {
    io.print_error("beacon: warning: only one reading is in the group {group}")
  }
}

fn folder_files(layout: Layout, values: [Sample], encoded: [Frame]) -> List<(Str, Text)> {
  [
    ("layout.json", layout_text.to_json(layout)),
    ("layout.c", layout_text.to_c(layout)),
    ("samples.csv", samples.to_csv(layout, values)),
    ("frames.hex", frames.to_hex(encoded)),
  ]
}

// The folder appears whole or not at all. It never replaces one, which may hold the layout in
// orbit.
fn save_new_folder(folder: cli.File, files: [(Str, Text)]) {
  options = system.TreeOptions {
    max_total_bytes: Size.largest(),
    mode: 0o666,
    allow_empty_target: true,
  }

  file_trees.save_tree_with(folder.path(), options, tree => {
    for (name, text) in files { tree.add_file(name, add => add(text)) }
  }) catch e {
    fail Failure { message: "{folder.text()}: {e}" }
  }
}
