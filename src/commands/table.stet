// `beacon table` prints a layout's table for the ground station.
part of main

fn ground_table(layout_file: cli.File) -> Text {
  claim if succeeds {
    any layout_text.from_json returned layout {
      has_layout(layout_file, layout) and result == layout_text.to_c(layout)
    }
  }

  // This is how a stale table is replaced, so it can't insist on a matching one by `load_layout`.
  layout_text.to_c(load(layout_file, layout_text.from_json))
}
