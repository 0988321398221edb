// A layout's saved table is the .c file beside it, from which a ground station is built. If the two
// differ, that station would misread the layout's frames, so the layout is refused.
part of main

// The layout agrees with the table beside the typed path. If that's a link to something that has a
// path of its own, it agrees with the table there too.
spec fn agrees_with_saved_tables(file: cli.File, layout: Layout) -> Bool {
  agrees_with_table_beside(file.setting(), layout)
    and (any io.stat_no_follow(path) returned stat { path == file.path() and stat?.kind != :link }
      or io.real_path(file.path()) failed io.Error { reason: :missing, .. }
      or any io.real_path(path) returned target {
        path == file.path() and agrees_with_table_beside(system.any_setting(target), layout)
      })
}

// This path has no saved table, or the one that it has was read, and is this layout's.
spec fn agrees_with_table_beside(layout_path: system.Setting, layout: Layout) -> Bool {
  if saved_table_path(layout_path) is some(path) {
    io.stat_no_follow(path) returned none or any io.read(from, _) returned saved {
      from == path and saved.replace("\r\n", "\n") == layout_text.to_c(layout)
    }
  }
}

spec fn is_saved_table(path: Path, layout_file: cli.File) -> Bool {
  any saved_table_path(beside) returned found {
    found == path
      and (beside == layout_file.setting() or any io.real_path(link) returned target {
        link == layout_file.path() and beside == target
      })
  }
}

// Reads a layout, and refuses it if a saved table says that the ground reads frames differently.
fn load_layout(layout_file: cli.File) -> Layout {
  claim if succeeds { agrees_with_saved_tables(layout_file, result) }

  // These, and the like ones below, make the rules about `is_input` far quicker to prove.
  claim before io.read(path, _) { is_saved_table(path, layout_file) }
  claim before io.read_text(path, _) { path == layout_file.path() }
  claim before io.real_path(path) { path == layout_file.path() }
  claim before io.stat_no_follow(path) {
    path == layout_file.path() or is_saved_table(path, layout_file)
  }

  layout = load(layout_file, layout_text.from_json)
  check_table_beside(layout_file.setting(), layout)
  target = with_plain_errors(() => link_end(layout_file.path()))
  if target is some(path) { check_table_beside(system.any_setting(path), layout) }
  layout
}

fn check_table_beside(layout_path: system.Setting, layout: Layout) {
  claim if succeeds { agrees_with_table_beside(layout_path, layout) }
  claim before io.read(path, _) { saved_table_path(layout_path) returned some(path) }
  claim before io.stat_no_follow(path) { saved_table_path(layout_path) returned some(path) }

  path = saved_table_path(layout_path) else return

  // A link that leads nowhere is a table that can't be read, and not a missing one.
  if with_plain_errors(() => io.stat_no_follow(path)) is none { return }

  saved = with_plain_errors(() => io.read(path))
  if saved.replace("\r\n", "\n") != layout_text.to_c(layout) {
    advice = "Write it again by `beacon table`, and rebuild the ground station"
    fail Failure { message: "{path}: it doesn't match the layout. {advice}" }
  }
}

// The same path, with .c in place of the final .json. `with_extension` would get that wrong for a
// file that's named just .json.
fn saved_table_path(layout_path: system.Setting) -> Path? {
  if not layout_path.ends_with(".json") { return none }

  parts = layout_path.split_settings(".json")
  var stem = parts[0]
  for part in parts[1..parts.size - 1] { stem = "{stem}.json{part}" }
  name: system.Setting = "{stem}.c"  // A Path can't be made from an empty stem.
  "{name}"
}

// Returns the path that a symbolic link finally leads to. A link to a pipe, such as /dev/stdin may
// be, leads to none.
fn link_end(path: Path) -> Text? {
  if io.stat_no_follow(path)?.kind != :link { return none }
  io.real_path(path) catch io.Error { reason: :missing, .. } { return none }
}
