// layup JOB [--max-plies N]
import cli
import io
import system
import ./jobs
import ./report
import ./search

type PlyCount = Int where it >= 1, "must be at least 1"

// Finds a light stack of fiber plies that carries the loads in a JSON job file.
data Options {
  job: cli.FileOrDash,        // the job file, or - for standard input
  max_plies: PlyCount = 200,  // give up after stacks of N plies
}

Options is cli.Cli { job as "JOB", max_plies as "--max-plies N" }

const exit_none_passes = 1
const exit_bad_input = 2
const exit_output_lost = 3

// It's public for the tests in command/.
pub fn main() -> u8 {
  options = cli.read<Options>("layup") catch e { return cli.report(e) }
  source = io.reader_or_stdin(options.job.path()).read_all() catch e {
    return complain(exit_bad_input, "{e}")
  }

  job = jobs.parse(source) catch e { return complain(exit_bad_input, e.message) }
  outcome = search.choose(job, options.max_plies)
  text = report.describe(job, outcome)
  if outcome.finding is :passing(_) { return print(text) }

  io.print_error(text)
  exit_none_passes
}

fn print(text: Str) -> u8 {
  io.with_stdout(add => add(text)) catch e {
    return complain(exit_output_lost, "the output is incomplete: {e}")
  }

  0
}

fn complain(exit_code: u8, message: Str) -> u8 {
  io.report(exit_code, "layup: {system.unquoted_line(message)}")
}
