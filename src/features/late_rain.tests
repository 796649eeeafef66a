// The warning of rain that falls after the last step.
import server/scenarios { CommandResult, run_command }
import ../board { Board }
import ../main { expect_output, scenario_file, with_tool }
import ../model { BoardSketch, Few, undisturbed }
import ../printout { expected_output, single_spaced }
import ../scenario { Scenario }

test "rain after the last step gets a warning" with scenarios {
  input = `
    {
      "steps": 1,
      "districts": [{"name": "A", "start": 5, "limit": 9, "rain": [1, 500]}]
    }
    `
  expected = """
    Water levels and log sizes (* marks a step that was replayed)
    step  A   log  traveling  rain  outflow
       0  5     0          0     0        0
       1  6     0          0     1        0

    No district crashed.

    district  level  steps replayed  ticks waited  checkpoints  peak log  final log
    A             6               0             0            1         0          0

    Ticks: 13
    Messages: 0 sent, 0 lost, 0 duplicated
    Water: 6 stored + 0 traveling = 5 at the start + 1 rain - 0 outflow

    No floods or pump stops.
    Outflow: 0 to sea + 0 spilled

    """
  stderr = """
    districts: warning: the run ends at step 1, but rain falls until step 2

    """
  expect_output("--floods", input, expected, stderr)
}

test "the warning of late rain names the latest in any district, even with --calm" with scenarios {
  input = `
    {
      "steps": 2,
      "districts": [
        {"name": "A", "start": 5, "target": 5, "limit": 9, "rain": [3, 0, 2, 0, 0, 0, 0]},
        {"name": "B", "start": 0, "limit": 9, "sea_pump": 1,
         "pump_stop": {"stop_at": 8, "resume_at": 4}, "rain": [0, 0, 0, 0, 1, 0]}
      ],
      "pumps": [{"from": "A", "to": "B", "rate": 2}],
      "crashes": [{"district": "B", "at_tick": 1799400000, "down_for": 10}]
    }
    `
  expected = """
    Water levels and log sizes (* marks a step that was replayed)
    step  A   log  B   log  traveling  rain  outflow
       0  5     0  0     0          0     0        0
       1  6     1  0     1          2     3        0
       2  5     2  1     2          1     3        1

    No district crashed.

    district  level  steps replayed  ticks waited  checkpoints  peak log  final log
    A             5               0             0            1         2          1
    B             1               0             0            1         2          1

    Ticks: 27
    Messages: 16 sent, 0 lost, 0 duplicated
    Water: 6 stored + 1 traveling = 5 at the start + 3 rain - 1 outflow

    """
  stderr = """
    districts: warning: the run ends at step 2, but rain falls until step 5

    """
  expect_output("--calm", input, expected, stderr)
}

// A step with none is dry, which makes trailing zeros common.
type Showers = List<Few?> where it.size <= 12

fn rain_counted(given: Scenario, steps: Size) -> Int {
  undisturbed(Board { ..given.board, steps })[steps].rain
}

test "a run counts all the rain, or else says how many steps that would take" (
  sketch: BoardSketch,
  steps: Few,
  showers: [Showers; 6],
  is_calm: Bool,
) with scenarios {
  var given = Scenario { board: sketch.board(steps) }
  for id, edit district in given.board.districts {
    district.rain = showers[id].map(rain => rain else 0)
  }

  all_rain = given.board.districts.sum(district => district.rain.sum())
  var enough: Size = steps
  while rain_counted(given, enough) < all_rain { enough += 1 }

  warning = "districts: warning: the run ends at step {steps}, but rain falls until step {enough}\n"
  with_tool(() => {
    ran = run_command(if is_calm { "--calm" } else { "" }, input: scenario_file(given))
    expect ran.exit_code == 0 and single_spaced(ran.stdout) == expected_output(given, 1)
    expect ran.stderr == if enough == steps { "" } else { warning }
  })
}

test "a run of no steps warns of any rain, and plays its crashes" with scenarios {
  input = `
    {
      "steps": 0,
      "districts": [
        {"name": "A", "start": 5, "limit": 9, "rain": [2]},
        {"name": "B", "start": 8, "limit": 9, "pump_stop": {"stop_at": 8, "resume_at": 4}}
      ],
      "pumps": [{"from": "A", "to": "B", "rate": 2}],
      "crashes": [{"district": "B", "at_tick": 3, "down_for": 4}]
    }
    `
  expected = """
    Water levels and log sizes (* marks a step that was replayed)
    step  A   log  B   log  traveling  rain  outflow
       0  5     0  8     0          0     0        0

    Crashes
    tick 3: B crashed at step 0
      tick 7: spare 1 took over from the checkpoint at step 0
      tick 7: it caught up, having replayed nothing

    district  level  steps replayed  ticks waited  checkpoints  peak log  final log
    A             5               0             0            0         0          0
    B             8               0             0            0         0          0

    Ticks: 7
    Messages: 4 sent, 0 lost, 0 duplicated
    Water: 13 stored + 0 traveling = 13 at the start + 0 rain - 0 outflow

    No floods or pump stops.
    Outflow: 0 to sea + 0 spilled

    """
  stderr = """
    districts: warning: the run ends at step 0, but rain falls until step 1

    """
  expect_output("--floods", input, expected, stderr)
}

test "a warning of late rain comes before the refusal of a run that's too long" with scenarios {
  input = `
    {
      "steps": 1,
      "districts": [{"name": "A", "start": 0, "limit": 9, "rain": [0, 1]}],
      "timing": {"ticks_per_step": 72057594037927936}
    }
    `
  stderr = """
    districts: warning: the run ends at step 1, but rain falls until step 2
    districts: the run would go on past the last tick that can be counted

    """
  with_tool(() => {
    expect run_command("", input: input) == CommandResult { exit_code: 1, stderr }
  })
}
