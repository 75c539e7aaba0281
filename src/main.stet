// deadlock SCRIPT [--seed N] [--until TIME] [--trace]
//
// Runs a script through the simulator, and reports which jobs were aborted and why.
import cli
import io
import system
import ./report
import ./script
import ./simulation
import ./workloads { Workload }

// Simulates hosts that find deadlocks among their jobs, and reports which jobs they abort and why.
data Options {
  script: cli.FileOrDash,  // the workload, or - for standard input
  seed: u64 = 1,           // chooses which messages are lost, delayed and repeated
  until: TimeLimit = 10m,  // stop at this simulated time, even if jobs are unfinished
  trace: Bool,             // first print what each job and probe does, as it happens
}

type TimeLimit = Duration where it > 0s, "has to be more than 0s"

Options is cli.Cli {
  script as "SCRIPT", seed as "--seed N", until as "--until TIME"
}

table Exit    | code: u8 {
  all_ended   | 0
  unfinished  | 1
  bad_input   | 2
  output_lost | 3
  rule_broken | 4
}

type Failure { exit: Exit, message: Text }

fn read_workload(file: cli.FileOrDash) -> Workload {
  bytes = io.reader_or_stdin(file.path()).read_all() catch e {
    fail Failure { exit: :bad_input, message: "{e}" }
  }

  text = bytes.utf8() else fail Failure { exit: :bad_input, message: "the script isn't UTF-8" }
  script.parse(text) catch e {
    fail Failure { exit: :bad_input, message: "line {e.line_number}: {e.problem}" }
  }
}

fn run(options: Options) -> Exit {
  workload = read_workload(options.script)
  var exit = Exit.all_ended
  io.with_stdout(print => {
    outcome = simulation.run(workload, options.seed, options.until, (at, happening) => {
      if options.trace { print(report.trace_line(workload, at, happening)) }
    })

    if options.trace { print("\n") }
    print(report.describe_outcome(workload, outcome))
    if not outcome.fates.all(fate => fate.has_ended()) { exit = :unfinished }
  }) catch e {
    fail match e {
      io.Error(reason) => Failure { exit: :output_lost, message: "output was lost: {reason}" }
      simulation.BrokenRule(broken) => {
        Failure { exit: :rule_broken, message: report.describe_broken_rule(workload, broken) }
      }
    }
  }

  exit
}

fn main() -> u8 {
  options = cli.read<Options>("deadlock") catch e { return cli.report(e) }
  exit = run(options) catch failure {
    return io.report(failure.exit.code, "deadlock: {system.unquoted_line(failure.message)}")
  }

  exit.code
}
