// The command: reads a job as JSON, and prints its allocation as JSON.
import cli
import io
import json
import system
import /panel_allocator { Job, Problem, StepCount }

// Places new breakers in a panel so that its phases are balanced.
data Options {
  file: cli.FileOrDash,   // the job, as JSON, or - for standard input
  max_steps: StepCount?,  // stop looking for a smaller gap after N steps
}

Options is cli.Cli { file as "FILE", max_steps as "--max-steps N" }

const wont_fit: u8 = 1
const bad_input: u8 = 2
const output_lost: u8 = 3

fn exit_code(problem: Problem) -> u8 {
  match problem {
    :no_place_for(_, _) | :no_room => wont_fit
    :bad_installed(_, _, _) | :too_much_load => bad_input
  }
}

// It's strict because a misspelled "installed" would otherwise make a full panel look empty.
fn read_job(file: cli.FileOrDash) -> Job {
  json.decode_strict<Job>(io.reader_or_stdin(file.path()).read_all())
}

fn report(code: u8, message: Str) -> u8 {
  io.report(code, "panel-allocator: {system.unquoted_line(message)}")
}

fn main() -> u8 {
  options = cli.read<Options>("panel-allocator") catch e { return cli.report(e) }
  job = read_job(options.file) catch e { return report(bad_input, "{e}") }
  allocation = panel_allocator.allocate(job, options.max_steps) catch e {
    return report(exit_code(e), e.text())
  }

  output = json.pretty(json.encode(allocation)) + "\n"
  io.write_stdout(output) catch e { return report(output_lost, "output was lost: {e}") }
  0
}
