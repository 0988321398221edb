// The command line of `beacon`, and the rules on what any command may read, print and save. It
// exits with 1 if the work couldn't be done, and 2 for a wrong command line.
part commands/compare, commands/decode, commands/encode
part commands/plan, commands/revise, commands/table
part files/folders, files/inputs, files/saved_tables

import cli
import file_trees
import io
import system
import ./c_tables
import ./cross_check
import ./frames { Frame, Sample }
import ./ground
import ./layout_text
import ./layouts { FrameBits, Layout }
import ./planner
import ./readings { Reading }
import ./revision
import ./samples

// Shares a beacon frame's bits among fast and slow readings.
type Command =
  | plan(readings: cli.File, Plan)  // assign bits and turns, and write the layout and sample frames
  | revise(layout: cli.File, readings: cli.File, Revise)  // fit a new list into a layout in orbit
  | encode(layout: cli.File, samples: cli.File, Encode)  // print a frame for each row of samples
  | decode(layout: cli.File, frames: cli.File)  // print what the old decoder reads in frames
  | table(layout: cli.File)  // print a layout's table for the ground station
  | compare(samples: cli.File?)  // compare bytes with the old encoder, on its hand-made layout

Command is cli.Cli

// Each command prints only what its own function returned, so the claims on those functions are
// about what the user gets.
claim never uses Stdout except [io.write_stdout, cli.read, cli.report]

claim before io.write_stdout(text) {
  any cli.read<Command>(_, _, _, _, _) returned command { is_output_of(command, text) }
}

// Nothing is printed from a layout that differs from a saved table, except a new table.
claim before io.write_stdout(_) {
  any cli.read<Command>(_, _, _, _, _) returned command {
    match command {
      :encode(file, _, _)
        | :decode(file, _)
        | :revise(file, _, _) => every layout_text.from_json returned layout {
          agrees_with_saved_tables(file, layout)
        }
      :plan(_, _) | :compare(_) => layout_text.from_json never called
      :table(_) => true
    }
  }
}

// Only `plan` and `revise` write files.
claim never uses files except [
  io.read,
  io.read_text,
  io.stat_no_follow,
  io.real_path,
  save_new_folder,
]

claim never uses save_new_folder except [plan, revise]

// A command reads only its own inputs, which the limits in package.stet can't say.
claim before io.read(path, _) { is_input(path) }
claim before io.read_text(path, _) { is_input(path) }
claim before io.stat_no_follow(path) { is_input(path) }
claim before io.real_path(path) { is_input(path) }

spec fn is_input(path: Path) -> Bool {
  any cli.read<Command>(_, _, _, _, _) returned command {
    match command {
      :plan(file, _) | :table(file) | :compare(some(file)) => path == file.path()
      :compare(none) => false
      :encode(layout, file, _) | :decode(layout, file) | :revise(layout, file, _) =>
        path == layout.path() or path == file.path() or is_saved_table(path, layout)
    }
  }
}

spec fn is_output_of(command: Command, text: [u8]) -> Bool {
  match command {
    :plan(file, options) => plan(file, options) returned text
    :revise(layout, file, options) => revise(layout, file, options) returned text
    :encode(layout, values, options) => encode(layout, values, options) returned text
    :decode(layout_file, log_file) => any ground.decode_log(layout, log) returned report {
      has_layout(layout_file, layout)
        and io.read(log_file.path(), _) returned log
        and report.csv == text
    }
    :table(layout) => ground_table(layout) returned text
    :compare(values) => compare(values) returned text
  }
}

data Failure { message: Text }

Failure is Shown {
  fn text(self) -> Text { @message }
}

fn run(command: Command) {
  claim if succeeds {
    io.write_stdout.calls.size == 1 and io.write_stdout never failed
  }

  claim if succeeds and command is :plan(_, _) | :revise(_, _, _) { save_new_folder returned _ }

  match command {
    :plan(file, options) => io.write_stdout(plan(file, options))
    :revise(layout, file, options) => io.write_stdout(revise(layout, file, options))
    :encode(layout, values, options) => io.write_stdout(encode(layout, values, options))
    :decode(layout, log) => decode(layout, log)
    :table(layout) => io.write_stdout(ground_table(layout))
    :compare(values) => io.write_stdout(compare(values))
  }
}

fn main() -> u8 {
  command = cli.read<Command>("beacon") catch e { return cli.report(e) }
  run(command) catch e { return io.report(1, "beacon: {system.unquoted_line("{e}")}") }

  0
}
