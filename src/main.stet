// districts [FILE] [--seed N] [--every N] [--calm] [--floods]
//
// Reads a scenario from the named file, or from standard input if there's none, plays it, and
// prints what happened.
import cli
import io
import system
import ./output
import ./scenario { Scenario, StepCount }
import ./simulation
import ./warnings

// Simulates drainage districts that recover from crashes by replaying their neighbors' flows.
data Options {
  file: cli.File?,       // the scenario, in JSON
  seed: Int?,            // seed the network's faults with N, in place of the scenario's seed
  every: StepCount = 1,  // show only every Nth step, and the last
  calm: Bool,            // leave out the crashes, and use a perfect network
  floods: Bool,          // end with a report of the spills and the pump stops
}

Options is cli.Cli { file as "FILE" }

fn load(options: Options) -> Scenario {
  input = io.reader_or_stdin(options.file?.path())
  var given = scenario.parse(input.read_all())
  if options.calm { return Scenario { board: given.board, timing: given.timing } }
  if options.seed is some(seed) { given.network.seed = seed }
  given
}

fn main() -> u8 {
  options = cli.read<Options>("districts") catch e { return cli.report(e) }
  given = load(options) catch e {
    return match e {
      io.Error(reason) => io.report(2, "districts: {reason}")
      scenario.Invalid(invalid) => io.report(1, "districts: {system.unquoted_line(invalid.reason)}")
    }
  }

  for warning in warnings.about(given) { Log.line("districts: warning: {warning}") }

  outcome = simulation.run(given, options.every, options.floods) catch simulation.OutOfTicks(_) {
    return io.report(1, "districts: the run would go on past the last tick that can be counted")
  }

  text = output.describe(outcome)
  io.write_stdout(text) catch e { return io.report(3, "districts: output was lost: {e}") }
  0
}
