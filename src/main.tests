// The command's basics, and the helpers that run the real main on a simulated machine. Each feature
// has its own tests of the whole command, in features/.
import json
import server/scenarios { CommandResult, run_command }
import ./board { Board }
import ./model { BoardSketch, Few, undisturbed }
import ./printout { expected_output, single_spaced }

pub const storm: Str = embed "../examples/storm.json"

const small = `
  {
    "steps": 3,
    "districts": [
      {"name": "A", "start": 9, "limit": 9, "rain": [5]},
      {"name": "B", "start": 0, "limit": 9, "sea_pump": 1}
    ],
    "pumps": [{"from": "A", "to": "B", "rate": 4}],
    "crashes": [{"district": "B", "at_tick": 25, "down_for": 2}]
  }
  `

pub fn with_tool(scene: fn()) {
  scenarios.run(main, autostart: false, files: [("small", small), ("storm", storm)], scene)
}

pub fn expect_output(arguments: Str, input: Str, expected: Str, stderr: Str = "") {
  with_tool(() => {
    expect run_command(arguments, input: input) == CommandResult { stdout: expected, stderr }
  })
}

// Generated districts are named D0, D1 and so on.
pub fn scenario_file(given: Scenario) -> Text {
  pumps = given.board.pumps.map(pump => """
    \{"from": "D{pump.from}", "to": "D{pump.to}", "rate": {pump.rate}, "exempt": {pump.exempt}}
    """)
  crashes = given.crashes.map(crash => """
    \{"district": "D{crash.district}", "at_tick": {crash.at_tick}, "down_for": {crash.down_for}}
    """)
  """
    \{"steps": {given.board.steps}, "districts": {json.encode(given.board.districts)},
    "timing": {json.encode(given.timing)}, "network": {json.encode(given.network)},
    "pumps": [{pumps.join(",")}], "crashes": [{crashes.join(",")}]}
    """
}

fn last_line(arguments: Str) -> Text {
  run_command(arguments).stdout.lines().last() else panic("there's no output")
}

test "a run shows its levels, replays and logs" with scenarios {
  expected = """
    Water levels and log sizes (* marks a step that was replayed)
    step  A   log  B   log  traveling  rain  outflow
       0  9     0  0     0          0     0        0
       1  9     1  0*    0          4     5        1
       2  5     2  3*    0          4     5        2
       3  1     3  6     0          4     5        3

    Crashes
    tick 25: B crashed at step 2
      tick 27: spare 1 took over from the checkpoint at step 0
      tick 29: it caught up, having replayed steps 1 to 2

    district  level  steps replayed  ticks waited  checkpoints  peak log  final log
    A             1               0             0            1         3          1
    B             6               2             1            1         0          0

    Ticks: 38
    Messages: 13 sent, 0 lost, 0 duplicated
    Water: 7 stored + 4 traveling = 9 at the start + 5 rain - 3 outflow

    """
  with_tool(() => {
    expect run_command("small") == CommandResult { stdout: expected }
    expect run_command("", input: small) == CommandResult { stdout: expected }
  })
}

test "the seed changes the faults, and --calm removes them, but the water is the same"
    with scenarios {
  with_tool(() => {
    expect run_command("storm --seed 1") == run_command("storm")
    expect run_command("storm --seed 2") != run_command("storm")

    calm = run_command("storm --calm").stdout
    expect calm.contains("No district crashed.") and calm.contains(" 0 lost, 0 duplicated")
    expect last_line("storm --seed 2") == last_line("storm --calm")
  })
}

test "--every leaves out rows" with scenarios {
  with_tool(() => {
    lines = run_command("small --every 2").stdout
    expect lines.lines()[2..6].map(line => line.first_bytes(4)) == ["   0", "   2", "   3", ""]
  })
}

test "a run may have no steps, or the most water that can be counted" with scenarios {
  most = Int.max_value()
  steps = each(0, 3)
  input = """
    \{"steps": {steps}, "pumps": [\{"from": "A", "to": "B", "rate": {most}}, \{"from": "B", "to": "A", "rate": {most}}],
    "districts": [\{"name": "A", "start": {most}, "limit": {most}}, \{"name": "B", "start": 0, "limit": 0}]}
    """
  found = if steps == 0 { "{most} stored + 0 traveling" } else { "0 stored + {most} traveling" }
  with_tool(() => {
    expect run_command("", input: input).stdout
      .ends_with("{found} = {most} at the start + 0 rain - 0 outflow\n")
  })
}

test "a bad scenario exits with 1, and a missing one or a bad option with 2" with scenarios {
  with_tool(() => {
    expect run_command("", input: `{"steps": 1, "districts": []}`)
      == CommandResult { exit_code: 1, stderr: "districts: there are no districts\n" }
    expect run_command("x")
      == CommandResult { exit_code: 2, stderr: "districts: \"x\": no such file or folder\n" }
    expect run_command("small --every 0").exit_code == 2
  })
}

fn one_step_at(tick: Int) -> Text {
  """
    \{"steps": 1, "districts": [\{"name": "A", "start": 0, "limit": 0}],
    "timing": \{"ticks_per_step": {tick}, "ticks_per_save": 1}}
    """
}

test "a run may last until the last tick that can be counted, and no longer" with scenarios {
  last_tick = 1 << 56
  with_tool(() => {
    expect run_command("", input: one_step_at(last_tick - 1)).stdout.contains("Ticks: {last_tick}")
    expect run_command("", input: one_step_at(last_tick)) == CommandResult {
      exit_code: 1,
      stderr: "districts: the run would go on past the last tick that can be counted\n",
    }
  })
}

test "rain after the last step gets a warning" with scenarios {
  input = `
    {
      "steps": 1,
      "districts": [{"name": "A", "start": 5, "limit": 9, "rain": [1, 500]}]
    }
    `
  expected = """
    Water levels and log sizes (* marks a step that was replayed)
    step  A   log  traveling  rain  outflow
       0  5     0          0     0        0
       1  6     0          0     1        0

    No district crashed.

    district  level  steps replayed  ticks waited  checkpoints  peak log  final log
    A             6               0             0            1         0          0

    Ticks: 13
    Messages: 0 sent, 0 lost, 0 duplicated
    Water: 6 stored + 0 traveling = 5 at the start + 1 rain - 0 outflow

    No floods or pump stops.
    Outflow: 0 to sea + 0 spilled

    """
  stderr = """
    districts: warning: the run ends at step 1, but rain falls until step 2

    """
  expect_output("--floods", input, expected, stderr)
}

test "the warning names the latest rain in any district, even with --calm" with scenarios {
  input = `
    {
      "steps": 2,
      "districts": [
        {"name": "A", "start": 5, "target": 5, "limit": 9, "rain": [3, 0, 2, 0, 0, 0, 0]},
        {"name": "B", "start": 0, "limit": 9, "sea_pump": 1,
         "pump_stop": {"stop_at": 8, "resume_at": 4}, "rain": [0, 0, 0, 0, 1, 0]}
      ],
      "pumps": [{"from": "A", "to": "B", "rate": 2}],
      "crashes": [{"district": "B", "at_tick": 1799400000, "down_for": 10}]
    }
    `
  expected = """
    Water levels and log sizes (* marks a step that was replayed)
    step  A   log  B   log  traveling  rain  outflow
       0  5     0  0     0          0     0        0
       1  6     1  0     1          2     3        0
       2  5     2  1     2          1     3        1

    No district crashed.

    district  level  steps replayed  ticks waited  checkpoints  peak log  final log
    A             5               0             0            1         2          1
    B             1               0             0            1         2          1

    Ticks: 27
    Messages: 16 sent, 0 lost, 0 duplicated
    Water: 6 stored + 1 traveling = 5 at the start + 3 rain - 1 outflow

    """
  stderr = """
    districts: warning: the run ends at step 2, but rain falls until step 5

    """
  expect_output("--calm", input, expected, stderr)
}

// A step with none is dry, which makes trailing zeros common.
type Showers = List<Few?> where it.size <= 12

fn rain_counted(given: Scenario, steps: Size) -> Int {
  undisturbed(Board { ..given.board, steps })[steps].rain
}

test "a run counts all the rain, or else says how many steps that would take" (
  sketch: BoardSketch,
  steps: Few,
  showers: [Showers; 6],
  is_calm: Bool,
) with scenarios {
  var given = Scenario { board: sketch.board(steps) }
  for id, edit district in given.board.districts {
    district.rain = showers[id].map(rain => rain else 0)
  }

  all_rain = given.board.districts.sum(district => district.rain.sum())
  var enough: Size = steps
  while rain_counted(given, enough) < all_rain { enough += 1 }

  warning = "districts: warning: the run ends at step {steps}, but rain falls until step {enough}\n"
  with_tool(() => {
    ran = run_command(if is_calm { "--calm" } else { "" }, input: scenario_file(given))
    expect ran.exit_code == 0 and single_spaced(ran.stdout) == expected_output(given, 1)
    expect ran.stderr == if enough == steps { "" } else { warning }
  })
}

test "a crash long after the last step gets a warning" with scenarios {
  input = `
    {
      "steps": 4,
      "districts": [
        {"name": "A", "start": 5, "target": 5, "limit": 9, "rain": [3, 0, 2]},
        {"name": "B", "start": 0, "limit": 9, "sea_pump": 1,
         "pump_stop": {"stop_at": 8, "resume_at": 4}}
      ],
      "pumps": [{"from": "A", "to": "B", "rate": 2}],
      "timing": {"ticks_per_report": 1},
      "crashes": [{"district": "B", "at_tick": 1000031, "down_for": 10}]
    }
    `
  expected = """
    Water levels and log sizes (* marks a step that was replayed)
    step  A   log  B   log  traveling  rain  outflow
       0  5     0  0     0          0     0        0
       1  6     1  0     1          2     3        0
       2  5     2  1     2          1     3        1
       3  5     3  1     3          2     5        2
       4  5     4  2     4          0     5        3

    Crashes
    tick 1000031: B crashed at step 4
      tick 1000041: spare 1 took over from the checkpoint at step 4
      tick 1000041: it caught up, having replayed nothing

    district  level  steps replayed  ticks waited  checkpoints  peak log  final log
    A             5               0             0            1         4          1
    B             2               0             0            1         4          1

    Ticks: 1000041
    Messages: 2000088 sent, 0 lost, 0 duplicated
    Water: 7 stored + 0 traveling = 5 at the start + 5 rain - 3 outflow

    """
  stderr = """
    districts: warning: the last step is due at tick 40, but a spare takes over at tick 1000041

    """
  expect_output("", input, expected, stderr)
}

test "so does a long outage that isn't the last crash, after any warning of rain" with scenarios {
  input = `
    {
      "steps": 2,
      "districts": [
        {"name": "A", "start": 5, "target": 5, "limit": 9, "rain": [3, 0, 2]},
        {"name": "B", "start": 0, "limit": 9, "sea_pump": 1,
         "pump_stop": {"stop_at": 8, "resume_at": 4}}
      ],
      "pumps": [{"from": "A", "to": "B", "rate": 2}],
      "timing": {"ticks_per_report": 2},
      "crashes": [
        {"district": "B", "at_tick": 15, "down_for": 2000006},
        {"district": "A", "at_tick": 30, "down_for": 5}
      ]
    }
    `
  expected = """
    Water levels and log sizes (* marks a step that was replayed)
    step  A   log  B   log  traveling  rain  outflow
       0  5     0  0     0          0     0        0
       1  6     1  0*    1          2     3        0
       2  5     2  1     1          1     3        1

    Crashes
    tick 15: B crashed at step 1
      tick 2000021: spare 1 took over from the checkpoint at step 0
      tick 2000021: it caught up, having replayed step 1
    tick 30: A crashed at step 2
      tick 35: spare 2 took over from the checkpoint at step 2
      tick 35: it caught up, having replayed nothing

    district  level  steps replayed  ticks waited  checkpoints  peak log  final log
    A             5               0             0            1         2          1
    B             1               1             1            1         1          1

    Ticks: 2000028
    Messages: 1000031 sent, 0 lost, 0 duplicated
    Water: 6 stored + 1 traveling = 5 at the start + 3 rain - 1 outflow

    """
  stderr = """
    districts: warning: the run ends at step 2, but rain falls until step 3
    districts: warning: the last step is due at tick 20, but a spare takes over at tick 2000021

    """
  expect_output("", input, expected, stderr)
}

test "a takeover isn't late if a million reports would outlast the clock" with scenarios {
  input = `
    {
      "steps": 2,
      "districts": [{"name": "A", "start": 5, "limit": 9, "rain": [1, 2, 0, 0]}],
      "timing": {"ticks_per_report": 72057594037927936},
      "crashes": [{"district": "A", "at_tick": 50, "down_for": 10}]
    }
    `
  expected = """
    Water levels and log sizes (* marks a step that was replayed)
    step  A   log  traveling  rain  outflow
       0  5     0          0     0        0
       1  6     0          0     1        0
       2  8     0          0     3        0

    Crashes
    tick 50: A crashed at step 2
      tick 60: spare 1 took over from the checkpoint at step 2
      tick 60: it caught up, having replayed nothing

    district  level  steps replayed  ticks waited  checkpoints  peak log  final log
    A             8               0             0            1         0          0

    Ticks: 60
    Messages: 0 sent, 0 lost, 0 duplicated
    Water: 8 stored + 0 traveling = 5 at the start + 3 rain - 0 outflow

    """
  expect_output("", input, expected)
}

type Period = Int where 1 <= it <= 1 << 32
type Nudge = Int where -2 <= it <= 2

// Its takeover is `ticks_over` past the latest that gets no warning.
data OutageSketch { ticks_over: Nudge, few_ticks: Few, is_long: Bool }

// With no pumps there are no reports, so these runs are quick however late they end.
test "a run warns if, and only if, a spare takes over more than a million reports late" (
  sketch: BoardSketch,
  steps: Few,
  ticks_per_step: Period,
  ticks_per_report: Period,
  outages: [OutageSketch?; 6],
) with scenarios {
  var given = Scenario {
    board: Board { ..sketch.board(steps), pumps: [] },
    timing: scenario.Timing { ticks_per_step, ticks_per_report },
  }

  due = steps * ticks_per_step
  limit = due + 1_000_000 * ticks_per_report
  var latest = limit
  for district in 0..given.board.districts.size {
    outage = outages[district] else continue
    takeover = limit + outage.ticks_over
    at_tick = if outage.is_long { 1 + outage.few_ticks } else { takeover - 1 - outage.few_ticks }
    given.crashes.push(scenario.Crash { district, at_tick, down_for: takeover - at_tick })
    latest = max(latest, takeover)
  }

  warning = "the last step is due at tick {due}, but a spare takes over at tick {latest}"
  with_tool(() => {
    ran = run_command("", input: scenario_file(given))
    expect ran.exit_code == 0
    expect ran.stderr == if latest == limit { "" } else { "districts: warning: {warning}\n" }

    calm = run_command("--calm", input: scenario_file(given))
    expect calm.exit_code == 0 and calm.stderr == ""
  })
}

test "no takeover is late if the last step is due past all counting" with scenarios {
  most = 1 << 56
  input = """
    \{"steps": {most}, "districts": [\{"name": "A", "start": 0, "limit": 0}],
    "timing": \{"ticks_per_step": {most}, "ticks_per_report": {each(1, most)}},
    "crashes": [\{"district": "A", "at_tick": 5, "down_for": {most - 5}}]}
    """
  with_tool(() => {
    expect run_command("", input: input) == CommandResult {
      exit_code: 1,
      stderr: "districts: the run would go on past the last tick that can be counted\n",
    }
  })
}

test "min_delay may be given alone" with scenarios {
  input = `
    {
      "steps": 4,
      "districts": [
        {"name": "A", "start": 5, "target": 5, "limit": 9, "rain": [3, 0, 2]},
        {"name": "B", "start": 0, "limit": 9, "sea_pump": 1,
         "pump_stop": {"stop_at": 8, "resume_at": 4}}
      ],
      "pumps": [{"from": "A", "to": "B", "rate": 2}],
      "network": {"min_delay": 3},
      "crashes": [{"district": "B", "at_tick": 25, "down_for": 10}]
    }
    `
  expected = """
    Water levels and log sizes (* marks a step that was replayed)
    step  A   log  B   log  traveling  rain  outflow
       0  5     0  0     0          0     0        0
       1  6     1  0*    1          2     3        0
       2  5     2  1*    2          1     3        1
       3  5     3  1     3          2     5        2
       4  5     4  2     4          0     5        3

    Crashes
    tick 25: B crashed at step 2
      tick 35: spare 1 took over from the checkpoint at step 0
      tick 41: it caught up, having replayed steps 1 to 2

    district  level  steps replayed  ticks waited  checkpoints  peak log  final log
    A             5               0             0            1         4          1
    B             2               2             5            1         4          1

    Ticks: 53
    Messages: 42 sent, 0 lost, 0 duplicated
    Water: 7 stored + 0 traveling = 5 at the start + 5 rain - 3 outflow

    """
  expect_output("", input, expected)
}

test "a max_delay that's given below min_delay is refused" with scenarios {
  input = `
    {
      "steps": 4,
      "districts": [
        {"name": "A", "start": 5, "target": 5, "limit": 9, "rain": [3, 0, 2]},
        {"name": "B", "start": 0, "limit": 9, "sea_pump": 1,
         "pump_stop": {"stop_at": 8, "resume_at": 4}}
      ],
      "pumps": [{"from": "A", "to": "B", "rate": 2}],
      "network": {"min_delay": 3, "max_delay": 1}
    }
    `
  with_tool(() => {
    expect run_command("", input: input) == CommandResult {
      exit_code: 1,
      stderr: "districts: \"network\": min_delay is above max_delay\n",
    }
  })
}
