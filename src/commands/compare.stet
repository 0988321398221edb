// `beacon compare` checks our encoder against the old one, on the hand-made layout.
part of main

fn compare(samples_file: cli.File?) -> Text {
  claim if succeeds {
    any cross_check.compare_encoders(values) returned _ {
      result == agreement(values.size) and any c_tables.hand_layout() returned layout {
        match samples_file {
          some(file) => has_samples(file, layout, values)
          none => samples.generate(layout) returned values
        }
      }
    }
  }

  claim if succeeds { cross_check.agreed_on_every_turn() }

  layout = c_tables.hand_layout()
  values = match samples_file {
    some(file) => load(file, text => samples.from_csv(layout, text))
    none => samples.generate(layout)
  }

  cross_check.compare_encoders(values)
  agreement(values.size)
}

fn agreement(frame_count: Size) -> Text {
  "On the hand-made layout, both encoders gave the same bytes for {frame_count.with_noun("frame", "frames")}.\n"
}
