// How a scenario sets the network's delays.
import server/scenarios { CommandResult, run_command }
import ../main { expect_output, with_tool }

test "min_delay may be given alone" with scenarios {
  input = `
    {
      "steps": 4,
      "districts": [
        {"name": "A", "start": 5, "target": 5, "limit": 9, "rain": [3, 0, 2]},
        {"name": "B", "start": 0, "limit": 9, "sea_pump": 1,
         "pump_stop": {"stop_at": 8, "resume_at": 4}}
      ],
      "pumps": [{"from": "A", "to": "B", "rate": 2}],
      "network": {"min_delay": 3},
      "crashes": [{"district": "B", "at_tick": 25, "down_for": 10}]
    }
    `
  expected = """
    Water levels and log sizes (* marks a step that was replayed)
    step  A   log  B   log  traveling  rain  outflow
       0  5     0  0     0          0     0        0
       1  6     1  0*    1          2     3        0
       2  5     2  1*    2          1     3        1
       3  5     3  1     3          2     5        2
       4  5     4  2     4          0     5        3

    Crashes
    tick 25: B crashed at step 2
      tick 35: spare 1 took over from the checkpoint at step 0
      tick 41: it caught up, having replayed steps 1 to 2

    district  level  steps replayed  ticks waited  checkpoints  peak log  final log
    A             5               0             0            1         4          1
    B             2               2             5            1         4          1

    Ticks: 53
    Messages: 42 sent, 0 lost, 0 duplicated
    Water: 7 stored + 0 traveling = 5 at the start + 5 rain - 3 outflow

    """
  expect_output("", input, expected)
}

test "a max_delay that's given below min_delay is refused" with scenarios {
  input = `
    {
      "steps": 4,
      "districts": [
        {"name": "A", "start": 5, "target": 5, "limit": 9, "rain": [3, 0, 2]},
        {"name": "B", "start": 0, "limit": 9, "sea_pump": 1,
         "pump_stop": {"stop_at": 8, "resume_at": 4}}
      ],
      "pumps": [{"from": "A", "to": "B", "rate": 2}],
      "network": {"min_delay": 3, "max_delay": 1}
    }
    `
  with_tool(() => {
    expect run_command("", input: input) == CommandResult {
      exit_code: 1,
      stderr: "districts: \"network\": min_delay is above max_delay\n",
    }
  })
}
