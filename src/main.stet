// blower [--grid MINUTES] [--rounds N] PLANT.json
import cli
import io
import system
import ./pace { Pace }
import ./plant { Minutes, Plant }
import ./report
import ./search { Effort }

// Finds the cheapest blower timetable that keeps a sewage plant's outflow within its limits.
data Options {
  file: cli.File,
  grid: Minutes = 10,   // the step between the starts and lengths of evenly spaced runs
  rounds: Size = 1000,  // how long to vary the best of those; with 0, runs stay evenly spaced
}

Options is cli.Cli {
  file as "PLANT", grid as "--grid MINUTES", rounds as "--rounds N"
}

const none_passed: u8 = 1
const bad_input: u8 = 2
const lost_output: u8 = 3
const unreliable: u8 = 4

fn read_plant(file: cli.File) -> Plant { plant.parse(io.read(file.path())) }

fn complain(exit_code: u8, message: Str) -> u8 {
  io.report(exit_code, "blower: {system.unquoted_line(message)}")
}

fn main() -> u8 {
  // A report is only printed for a search that has finished, and the exit code says how it ended.
  claim before io.write_stdout(_) { search.search returned _ }
  claim if read_plant failed _ { result == 2 and search.search never called }
  claim if search.search failed _ { result == 4 }
  claim every search.search returned finding {
    result == 3 or result == if finding.verdict is :recommended(_) { 0 } else { 1 }
  }

  options = cli.read<Options>("blower") catch e { return cli.report(e) }
  works = read_plant(options.file) catch e { return complain(bad_input, "{e}") }
  if Pace(works).warning() is some(reason) {
    io.print_error("blower: this will be slow, as {reason}")
  }

  effort = Effort { grid: options.grid, rounds: options.rounds }
  finding = search.search(works, effort) catch fault { return complain(unreliable, fault.message) }
  for reason in report.objections(finding.comparison) {
    io.print_error("blower: your current timetable can't be kept, as {reason}")
  }

  io.write_stdout(report.report(works, finding)) catch e {
    return complain(lost_output, "the output is incomplete: {e}")
  }

  if finding.verdict is :recommended(_) { 0 } else { none_passed }
}
