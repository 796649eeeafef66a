// What --floods adds to the output.
import server/scenarios
import ../main { expect_output, storm }

test "--floods shows every spill, however few rows are shown" with scenarios {
  expected = """
    Water levels and log sizes (* marks a step that was replayed)
    step  Beemster   log  Schermer   log  Boezem   log  traveling  rain  outflow
       0        40     0        55     0     100     0          0     0        0
       6        70     2        90     2     126     0         27   185       67
      12        40     3        56     3     140     0         18   233      174

    No district crashed.

    district  level  steps replayed  ticks waited  checkpoints  peak log  final log
    Beemster     40               0             0            3         6          1
    Schermer     56               0             0            3         6          1
    Boezem      140               0             0            3         0          0

    Ticks: 127
    Messages: 76 sent, 0 lost, 0 duplicated
    Water: 236 stored + 18 traveling = 195 at the start + 233 rain - 174 outflow

    Floods and pump stops
    steps 5 to 6: Beemster spilled 13
    step 7: Schermer spilled 6
    steps 8 to 12: Boezem spilled 17
    Outflow: 138 to sea + 36 spilled

    """
  expect_output("--floods --calm --every 6", storm, expected)
}

test "a stop that would begin after the last step isn't a spell" with scenarios {
  input = `
    {
      "steps": 2,
      "districts": [
        {"name": "A", "start": 5, "limit": 10, "sea_pump": 1, "rain": [2, 5],
         "pump_stop": {"stop_at": 10, "resume_at": 0}}
      ]
    }
    `
  expected = """
    Water levels and log sizes (* marks a step that was replayed)
    step   A   log  traveling  rain  outflow
       0   5     0          0     0        0
       1   6     0          0     2        1
       2  10     0          0     7        2

    No district crashed.

    district  level  steps replayed  ticks waited  checkpoints  peak log  final log
    A            10               0             0            1         0          0

    Ticks: 23
    Messages: 0 sent, 0 lost, 0 duplicated
    Water: 10 stored + 0 traveling = 5 at the start + 7 rain - 2 outflow

    No floods or pump stops.
    Outflow: 2 to sea + 0 spilled

    """
  expect_output("--floods", input, expected)
}
