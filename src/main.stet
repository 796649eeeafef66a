// districts [FILE]
//
// Reads a scenario from the named file, or from standard input if there's none.
import cli
import io
import system
import ./scenario { Scenario }

// Simulates drainage districts that recover from crashes by replaying their neighbors' flows.
data Options {
  file: cli.File?,  // the scenario, in JSON
}

Options is cli.Cli { file as "FILE" }

fn load(options: Options) -> Scenario {
  input = io.reader_or_stdin(options.file?.path())
  scenario.parse(input.read_all())
}

fn main() -> u8 {
  options = cli.read<Options>("districts") catch e { return cli.report(e) }
  given = load(options) catch e {
    return match e {
      io.Error(reason) => io.report(2, "districts: {reason}")
      scenario.Invalid(invalid) => io.report(1, "districts: {system.unquoted_line(invalid.reason)}")
    }
  }

  output = "{given.board.districts.size.with_noun("district", "districts")}\n"
  io.write_stdout(output) catch e { return io.report(3, "districts: output was lost: {e}") }
  0
}
