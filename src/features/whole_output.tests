// Every word that a run prints is compared with printout.tests, for the examples and for drawn
// runs.
import server/scenarios { CommandResult, run_command }
import ../main { scenario_file, storm, with_tool }
import ../model { BoardSketch }
import ../printout { expected_floods, expected_output, single_spaced }
import ../scenario { Scenario }
import ../trouble { Trouble, stretched }

const ring: Str = embed "../../examples/ring.json"
const stop: Str = embed "../../examples/stop.json"

// Few drawn runs have a spare that crashes too, or a replay whose log differs from the first time.
test "the examples print what the plain models give, with many seeds" with scenarios {
  source = each(storm, ring, stop)
  var given = scenario.parse(source)
  with_tool(() => {
    for seed in 1..=20 {
      given.network.seed = seed
      printed = run_command("--seed {seed}", input: source).stdout
      expect single_spaced(printed) == expected_output(given, 1)
    }
  })
}

fn expect_modeled_output(given: Scenario, steps_per_row: Int) {
  with_tool(() => {
    ran = run_command("--every {steps_per_row}", input: scenario_file(given))
    expect ran.exit_code == 0 and ran.stderr == ""
    expect single_spaced(ran.stdout) == expected_output(given, steps_per_row)

    report = expected_floods(given).join("\n")
    expect run_command("--every {steps_per_row} --floods", input: scenario_file(given))
      == CommandResult { stdout: "{ran.stdout}{report}\n" }
  })
}

type RowGap = Int where 1 <= it <= 7

test "all that a drawn run prints is what the plain models give" (
  sketch: BoardSketch,
  trouble: Trouble,
  steps_per_row: RowGap,
) with scenarios {
  set_time_limit(120s)
  expect_modeled_output(trouble.scenario(sketch), steps_per_row)
}

type StepsPerReport = Int where 10 <= it <= 70
type LightLoss = Int where 0 <= it <= 10

// In most drawn runs, regular reports are so frequent that extra ones are seldom needed.
test "all that a run with rare reports and long outages prints is what the plain models give" (
  sketch: BoardSketch,
  trouble: Trouble,
  steps_per_report: StepsPerReport,
  loss_percent: LightLoss,
) with scenarios {
  set_time_limit(120s)
  var given = Trouble { ..trouble, steps: 60, loss_percent }.scenario(sketch)
  given.timing.ticks_per_report = steps_per_report * given.timing.ticks_per_step
  given.crashes = stretched(given.crashes, 3)
  expect_modeled_output(given, 1)
}
