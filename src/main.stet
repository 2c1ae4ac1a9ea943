// relay-drain [SCRIPT] [--seed N] [--summary]
//
// Plays a script against simulated relays, and reports what was received and how long each session
// paused.
import cli
import io
import system
import ./parser
import ./report
import ./simulation

table Exit    | code: u8 {
  all_well    | 0
  run_failed  | 1
  bad_script  | 2
  output_lost | 3
}

// Plays a script of traffic, drains and faults against simulated relays. It compares the bytes sent
// and received, and reports each session's pauses.
data Options {
  script: cli.File?,  // the script, or else standard input
  seed: Int = 1,      // choose another run of the network's luck
  summary: Bool,      // print only the table of relays, a count of pauses and the verdict
}

Options is cli.Cli { script as "SCRIPT", seed as "--seed N" }

fn complain(exit: Exit, message: Str) -> u8 {
  io.report(exit.code, "relay-drain: {system.unquoted_line(message)}")
}

fn main() -> u8 {
  // The command exits with 0 only after a run that succeeded, or for an option such as --help.
  claim if result == 0 {
    cli.read failed _ or (last simulation.run returned outcome and outcome.is_success())
  }

  options = cli.read<Options>("relay-drain") catch e { return cli.report(e) }
  input = io.reader_or_stdin(options.script?.path()).read_all() catch e {
    return complain(:bad_script, "{e}")
  }

  text = input.utf8() else return complain(:bad_script, "the script isn't UTF-8")
  script = parser.parse(text) catch e { return complain(:bad_script, "line {e.line}: {e.message}") }

  // With nothing to compare, "OK" would only hide a wrong file or a broken pipe.
  if script.sessions.is_empty() { return complain(:bad_script, "the script has no sessions") }

  outcome = simulation.run(script, options.seed)
  output = if options.summary {
    report.summary(script, outcome)
  } else {
    report.format(script, outcome)
  }

  io.with_stdout(print => print(output)) catch e {
    return complain(:output_lost, "the report is incomplete: {e}")
  }

  if outcome.is_success() { Exit.all_well.code } else { Exit.run_failed.code }
}
