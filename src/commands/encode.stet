// `beacon encode` prints a frame in hex for each row of samples.
part of main

data Encode {
  first_frame: u32 = 0,  // the number of the first row's frame, to carry on from an earlier file
}

fn encode(layout_file: cli.File, samples_file: cli.File, options: Encode) -> Text {
  claim if succeeds {
    any cross_check.verified_frames(layout, values, first_frame) returned sent {
      has_layout(layout_file, layout)
        and has_samples(samples_file, layout, values)
        and first_frame == options.first_frame
        and result == frames.to_hex(sent)
    }
  }

  layout = load_layout(layout_file)
  values = load(samples_file, text => samples.from_csv(layout, text))
  frames.to_hex(cross_check.verified_frames(layout, values, options.first_frame))
}
