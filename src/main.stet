// blower PLANT.json
import cli
import io
import system
import ./plant { Plant }

// Finds the cheapest blower timetable that keeps a sewage plant's outflow within its limits.
data Options { file: cli.File }

Options is cli.Cli { file as "PLANT.json" }

const bad_input: u8 = 2
const lost_output: u8 = 3

fn read_plant(file: cli.File) -> Plant { plant.parse(io.read(file.path())) }

fn complain(exit_code: u8, message: Str) -> u8 {
  io.report(exit_code, "blower: {system.unquoted_line(message)}")
}

fn main() -> u8 {
  options = cli.read<Options>("blower") catch e { return cli.report(e) }
  works = read_plant(options.file) catch e { return complain(bad_input, "{e}") }
  io.write_stdout("{works.tanks.size} tanks\n") catch e {
    return complain(lost_output, "the output is incomplete: {e}")
  }

  0
}
