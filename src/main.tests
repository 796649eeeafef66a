// The command's basics, and the helpers that run the real main on a simulated machine. Each feature
// has its own tests of the whole command, in features/.
import json
import server/scenarios { CommandResult, run_command }

pub const storm: Str = embed "../examples/storm.json"

const small = `
  {
    "steps": 3,
    "districts": [
      {"name": "A", "start": 9, "limit": 9, "rain": [5]},
      {"name": "B", "start": 0, "limit": 9, "sea_pump": 1}
    ],
    "pumps": [{"from": "A", "to": "B", "rate": 4}],
    "crashes": [{"district": "B", "at_tick": 25, "down_for": 2}]
  }
  `

pub fn with_tool(scene: fn()) {
  scenarios.run(main, autostart: false, files: [("small", small), ("storm", storm)], scene)
}

pub fn expect_output(arguments: Str, input: Str, expected: Str, stderr: Str = "") {
  with_tool(() => {
    expect run_command(arguments, input: input) == CommandResult { stdout: expected, stderr }
  })
}

// Generated districts are named D0, D1 and so on.
pub fn scenario_file(given: Scenario) -> Text {
  pumps = given.board.pumps.map(pump => """
    \{"from": "D{pump.from}", "to": "D{pump.to}", "rate": {pump.rate}, "exempt": {pump.exempt}}
    """)
  crashes = given.crashes.map(crash => """
    \{"district": "D{crash.district}", "at_tick": {crash.at_tick}, "down_for": {crash.down_for}}
    """)
  """
    \{"steps": {given.board.steps}, "districts": {json.encode(given.board.districts)},
    "timing": {json.encode(given.timing)}, "network": {json.encode(given.network)},
    "pumps": [{pumps.join(",")}], "crashes": [{crashes.join(",")}]}
    """
}

fn last_line(arguments: Str) -> Text {
  run_command(arguments).stdout.lines().last() else panic("there's no output")
}

test "a run shows its levels, replays and logs" with scenarios {
  expected = """
    Water levels and log sizes (* marks a step that was replayed)
    step  A   log  B   log  traveling  rain  outflow
       0  9     0  0     0          0     0        0
       1  9     1  0*    0          4     5        1
       2  5     2  3*    0          4     5        2
       3  1     3  6     0          4     5        3

    Crashes
    tick 25: B crashed at step 2
      tick 27: spare 1 took over from the checkpoint at step 0
      tick 29: it caught up, having replayed steps 1 to 2

    district  level  steps replayed  ticks waited  checkpoints  peak log  final log
    A             1               0             0            1         3          1
    B             6               2             1            1         0          0

    Ticks: 38
    Messages: 13 sent, 0 lost, 0 duplicated
    Water: 7 stored + 4 traveling = 9 at the start + 5 rain - 3 outflow

    """
  with_tool(() => {
    expect run_command("small") == CommandResult { stdout: expected }
    expect run_command("", input: small) == CommandResult { stdout: expected }
  })
}

test "the seed changes the faults, and --calm removes them, but the water is the same"
    with scenarios {
  with_tool(() => {
    expect run_command("storm --seed 1") == run_command("storm")
    expect run_command("storm --seed 2") != run_command("storm")

    calm = run_command("storm --calm").stdout
    expect calm.contains("No district crashed.") and calm.contains(" 0 lost, 0 duplicated")
    expect last_line("storm --seed 2") == last_line("storm --calm")
  })
}

test "--every leaves out rows" with scenarios {
  with_tool(() => {
    lines = run_command("small --every 2").stdout
    expect lines.lines()[2..6].map(line => line.first_bytes(4)) == ["   0", "   2", "   3", ""]
  })
}

test "a run may have no steps, or the most water that can be counted" with scenarios {
  most = Int.max_value()
  steps = each(0, 3)
  input = """
    \{"steps": {steps}, "pumps": [\{"from": "A", "to": "B", "rate": {most}}, \{"from": "B", "to": "A", "rate": {most}}],
    "districts": [\{"name": "A", "start": {most}, "limit": {most}}, \{"name": "B", "start": 0, "limit": 0}]}
    """
  found = if steps == 0 { "{most} stored + 0 traveling" } else { "0 stored + {most} traveling" }
  with_tool(() => {
    expect run_command("", input: input).stdout
      .ends_with("{found} = {most} at the start + 0 rain - 0 outflow\n")
  })
}

test "a bad scenario exits with 1, and a missing one or a bad option with 2" with scenarios {
  with_tool(() => {
    expect run_command("", input: `{"steps": 1, "districts": []}`)
      == CommandResult { exit_code: 1, stderr: "districts: there are no districts\n" }
    expect run_command("x")
      == CommandResult { exit_code: 2, stderr: "districts: \"x\": no such file or folder\n" }
    expect run_command("small --every 0").exit_code == 2
  })
}

test "a file that's missing and an option that's refused are named" with scenarios {
  input = `{"steps": 1, "districts": [{"name": "A", "start": 0, "limit": 9}]}`
  with_tool(() => {
    expect run_command("missing.json") == CommandResult {
      exit_code: 2,
      stderr: "districts: \"missing.json\": no such file or folder\n",
    }

    expect run_command("--every 0", input: input) == CommandResult {
      exit_code: 2,
      stderr: "districts: --every must be at least 1 (see --help)\n",
    }
  })
}

fn one_step_at(tick: Int) -> Text {
  """
    \{"steps": 1, "districts": [\{"name": "A", "start": 0, "limit": 0}],
    "timing": \{"ticks_per_step": {tick}, "ticks_per_save": 1}}
    """
}

test "a run may last until the last tick that can be counted, and no longer" with scenarios {
  last_tick = 1 << 56
  with_tool(() => {
    expect run_command("", input: one_step_at(last_tick - 1)).stdout.contains("Ticks: {last_tick}")
    expect run_command("", input: one_step_at(last_tick)) == CommandResult {
      exit_code: 1,
      stderr: "districts: the run would go on past the last tick that can be counted\n",
    }
  })
}
