// `beacon decode` prints what the old decoder reads in a log of frames. It does its own printing,
// since it may have both values to show and a failure to report.
part of main

fn decode(layout_file: cli.File, log_file: cli.File) {
  claim if succeeds {
    every ground.decode_log returned report { report.problems.is_empty() }
  }

  layout = load_layout(layout_file)
  log = with_plain_errors(() => io.read(log_file.path()))
  report = ground.decode_log(layout, log)
  io.write_stdout(report.csv)

  for problem in report.problems { io.print_error("{log_file.text()}: {problem}") }
  if not report.problems.is_empty() {
    fail Failure { message: "{log_file.text()}: not all of it could be read" }
  }
}
