// The warning of a spare that takes over long after the last step.
import server/scenarios { CommandResult, run_command }
import ../board { Board }
import ../main { expect_output, scenario_file, with_tool }
import ../model { BoardSketch, Few }
import ../scenario { Scenario }

test "a crash long after the last step gets a warning" with scenarios {
  input = `
    {
      "steps": 4,
      "districts": [
        {"name": "A", "start": 5, "target": 5, "limit": 9, "rain": [3, 0, 2]},
        {"name": "B", "start": 0, "limit": 9, "sea_pump": 1,
         "pump_stop": {"stop_at": 8, "resume_at": 4}}
      ],
      "pumps": [{"from": "A", "to": "B", "rate": 2}],
      "timing": {"ticks_per_report": 1},
      "crashes": [{"district": "B", "at_tick": 1000031, "down_for": 10}]
    }
    `
  expected = """
    Water levels and log sizes (* marks a step that was replayed)
    step  A   log  B   log  traveling  rain  outflow
       0  5     0  0     0          0     0        0
       1  6     1  0     1          2     3        0
       2  5     2  1     2          1     3        1
       3  5     3  1     3          2     5        2
       4  5     4  2     4          0     5        3

    Crashes
    tick 1000031: B crashed at step 4
      tick 1000041: spare 1 took over from the checkpoint at step 4
      tick 1000041: it caught up, having replayed nothing

    district  level  steps replayed  ticks waited  checkpoints  peak log  final log
    A             5               0             0            1         4          1
    B             2               0             0            1         4          1

    Ticks: 1000041
    Messages: 2000088 sent, 0 lost, 0 duplicated
    Water: 7 stored + 0 traveling = 5 at the start + 5 rain - 3 outflow

    """
  stderr = """
    districts: warning: the last step is due at tick 40, but a spare takes over at tick 1000041

    """
  expect_output("", input, expected, stderr)
}

test "a long outage gets a warning even if it isn't the last crash, after any warning of rain"
    with scenarios {
  input = `
    {
      "steps": 2,
      "districts": [
        {"name": "A", "start": 5, "target": 5, "limit": 9, "rain": [3, 0, 2]},
        {"name": "B", "start": 0, "limit": 9, "sea_pump": 1,
         "pump_stop": {"stop_at": 8, "resume_at": 4}}
      ],
      "pumps": [{"from": "A", "to": "B", "rate": 2}],
      "timing": {"ticks_per_report": 2},
      "crashes": [
        {"district": "B", "at_tick": 15, "down_for": 2000006},
        {"district": "A", "at_tick": 30, "down_for": 5}
      ]
    }
    `
  expected = """
    Water levels and log sizes (* marks a step that was replayed)
    step  A   log  B   log  traveling  rain  outflow
       0  5     0  0     0          0     0        0
       1  6     1  0*    1          2     3        0
       2  5     2  1     1          1     3        1

    Crashes
    tick 15: B crashed at step 1
      tick 2000021: spare 1 took over from the checkpoint at step 0
      tick 2000021: it caught up, having replayed step 1
    tick 30: A crashed at step 2
      tick 35: spare 2 took over from the checkpoint at step 2
      tick 35: it caught up, having replayed nothing

    district  level  steps replayed  ticks waited  checkpoints  peak log  final log
    A             5               0             0            1         2          1
    B             1               1             1            1         1          1

    Ticks: 2000028
    Messages: 1000031 sent, 0 lost, 0 duplicated
    Water: 6 stored + 1 traveling = 5 at the start + 3 rain - 1 outflow

    """
  stderr = """
    districts: warning: the run ends at step 2, but rain falls until step 3
    districts: warning: the last step is due at tick 20, but a spare takes over at tick 2000021

    """
  expect_output("", input, expected, stderr)
}

test "a takeover isn't late if a million reports would outlast the clock" with scenarios {
  input = `
    {
      "steps": 2,
      "districts": [{"name": "A", "start": 5, "limit": 9, "rain": [1, 2, 0, 0]}],
      "timing": {"ticks_per_report": 72057594037927936},
      "crashes": [{"district": "A", "at_tick": 50, "down_for": 10}]
    }
    `
  expected = """
    Water levels and log sizes (* marks a step that was replayed)
    step  A   log  traveling  rain  outflow
       0  5     0          0     0        0
       1  6     0          0     1        0
       2  8     0          0     3        0

    Crashes
    tick 50: A crashed at step 2
      tick 60: spare 1 took over from the checkpoint at step 2
      tick 60: it caught up, having replayed nothing

    district  level  steps replayed  ticks waited  checkpoints  peak log  final log
    A             8               0             0            1         0          0

    Ticks: 60
    Messages: 0 sent, 0 lost, 0 duplicated
    Water: 8 stored + 0 traveling = 5 at the start + 3 rain - 0 outflow

    """
  expect_output("", input, expected)
}

type Period = Int where 1 <= it <= 1 << 32
type Nudge = Int where -2 <= it <= 2

// Its takeover is `ticks_over` past the latest that gets no warning.
data OutageSketch { ticks_over: Nudge, few_ticks: Few, is_long: Bool }

// With no pumps there are no reports, so these runs are quick however late they end.
test "a run warns if, and only if, a spare takes over more than a million reports late" (
  sketch: BoardSketch,
  steps: Few,
  ticks_per_step: Period,
  ticks_per_report: Period,
  outages: [OutageSketch?; 6],
) with scenarios {
  var given = Scenario {
    board: Board { ..sketch.board(steps), pumps: [] },
    timing: scenario.Timing { ticks_per_step, ticks_per_report },
  }

  due = steps * ticks_per_step
  limit = due + 1_000_000 * ticks_per_report
  var latest = limit
  for district in 0..given.board.districts.size {
    outage = outages[district] else continue
    takeover = limit + outage.ticks_over
    at_tick = if outage.is_long { 1 + outage.few_ticks } else { takeover - 1 - outage.few_ticks }
    given.crashes.push(scenario.Crash { district, at_tick, down_for: takeover - at_tick })
    latest = max(latest, takeover)
  }

  warning = "the last step is due at tick {due}, but a spare takes over at tick {latest}"
  with_tool(() => {
    ran = run_command("", input: scenario_file(given))
    expect ran.exit_code == 0
    expect ran.stderr == if latest == limit { "" } else { "districts: warning: {warning}\n" }

    calm = run_command("--calm", input: scenario_file(given))
    expect calm.exit_code == 0 and calm.stderr == ""
  })
}

test "no takeover is late if the last step is due past all counting" with scenarios {
  most = 1 << 56
  input = """
    \{"steps": {most}, "districts": [\{"name": "A", "start": 0, "limit": 0}],
    "timing": \{"ticks_per_step": {most}, "ticks_per_report": {each(1, most)}},
    "crashes": [\{"district": "A", "at_tick": 5, "down_for": {most - 5}}]}
    """
  with_tool(() => {
    expect run_command("", input: input) == CommandResult {
      exit_code: 1,
      stderr: "districts: the run would go on past the last tick that can be counted\n",
    }
  })
}
