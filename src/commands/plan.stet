// `beacon plan` makes a new layout from a list of readings.
part of main

data Plan {
  frame_bits: FrameBits,  // the size of a frame, including its counter
  out: cli.File,          // a new folder for the results
}

Plan is cli.Cli { out as "--out FOLDER" }

spec fn is_planned_from(file: cli.File, frame_bits: FrameBits, layout: Layout) -> Bool {
  any readings.parse(text) returned wanted {
    was_read(file, text)
      and layout.frame_bits == frame_bits
      and layouts.is_for(layout.slots, wanted)
  }
}

fn plan(file: cli.File, options: Plan) -> Text {
  // Nothing is written unless both checks against the old code have passed, and what's written is
  // the layout and the frames that were checked.
  claim before save_new_folder(folder, files) {
    compare returned _
      and folder == options.out
      and any cross_check.verified_frames(layout, values, first_frame) returned sent {
        is_planned_from(file, options.frame_bits, layout)
          and samples.generate(layout) returned values
          and first_frame == 0
          and is_folder_of(files, layout, values, sent)
      }
  }

  layout = load(file, text => planner.plan_or_refuse(readings.parse(text), options.frame_bits))
  checks = check_and_save(options.out, layout)
  "{layout_text.overview(layout)}\n{checks}"
}
