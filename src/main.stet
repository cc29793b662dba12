// The command: reads a job, plans its dampers and prints the report.
import cli
import io
import system
import ./job
import ./plan
import ./report

// Recommends a temporary damper and a clamp position for each stay cable in JOB, which is a JSON
// file, or - for standard input. README.md describes its fields.
data Options {
  file: cli.FileOrDash,
  lists_every_trial: Bool,  // also list every damper and position that was tried
}

Options is cli.Cli { file as "JOB", lists_every_trial as "-a --all" }

const exit_cable_left_out = 1
const exit_refused = 2
const exit_output_lost = 3

fn read_job(file: cli.FileOrDash) -> job.Job {
  job.read(io.reader_or_stdin(file.path()).read_all())
}

fn main() -> u8 {
  options = cli.read<Options>("dampers") catch e { return cli.report(e) }
  entered = read_job(options.file) catch e {
    return match e {
      io.Error(reason) => io.report(exit_refused, "dampers: {reason}")
      job.Refusal(refusal) =>
        io.report(exit_refused, "dampers: {system.unquoted_line(refusal.message)}")
    }
  }

  advice = plan.make(entered)
  io.with_stdout(add => add(report.write(entered, advice, options.lists_every_trial))) catch e {
    return io.report(exit_output_lost, "dampers: the report is incomplete: {e}")
  }

  if advice.all(each => each.recommended is not none) { 0 } else { exit_cable_left_out }
}
