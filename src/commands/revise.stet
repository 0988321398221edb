// `beacon revise` fits a new list of readings into a layout that's in orbit.
part of main

data Revise {
  out: cli.File,  // a new folder for the results
  reclaim: Bool,  // free the places that LAYOUT has retired, once every station has its table
}

Revise is cli.Cli { out as "--out FOLDER" }

spec fn is_revised_from(base: Layout, file: cli.File, reclaim: Bool, layout: Layout) -> Bool {
  any readings.parse(text) returned wanted {
    was_read(file, text) and revision.revise(base, wanted, reclaim) returned layout
  }
}

fn revise(layout_file: cli.File, readings_file: cli.File, options: Revise) -> Text {
  // As in `plan`, what's written is what was checked, and an earlier station has read it too.
  claim before save_new_folder(folder, files) {
    compare returned _
      and folder == options.out
      and any cross_check.check_earlier_station(base, layout, values, sent) returned _ {
        has_layout(layout_file, base)
          and agrees_with_saved_tables(layout_file, base)
          and is_revised_from(base, readings_file, options.reclaim, layout)
          and samples.generate(layout) returned values
          and cross_check.verified_frames(layout, values, 0) returned sent
          and is_folder_of(files, layout, values, sent)
      }
  }

  claim if succeeds {
    any revision.revise(base, _, _) returned layout { result == revision.report(base, layout) }
  }

  base = load_layout(layout_file)
  layout = load(readings_file, text => revision.revise(base, readings.parse(text), options.reclaim))
  _ = check_and_save(options.out, layout, base)
  revision.report(base, layout)
}
