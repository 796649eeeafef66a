// A full district stops the pumps into it, whatever crashes.
import server/scenarios { CommandResult, run_command }
import ../main { expect_output, with_tool }

const stopped_polder = `
  {
    "steps": 12,
    "districts": [
      {"name": "Polder", "start": 40, "limit": 60, "target": 30, "rain": [10, 10, 10, 10, 15, 15, 4]},
      {"name": "Boezem", "start": 100, "limit": 112, "target": 90, "sea_pump": 5,
       "pump_stop": {"stop_at": 110, "resume_at": 102}}
    ],
    "pumps": [{"from": "Polder", "to": "Boezem", "rate": 10}],
    "timing": {"steps_per_checkpoint": 3},
    "network": {"duplicate_percent": 100, "min_delay": 2, "max_delay": 2},
    "crashes": [
      {"district": "Polder", "at_tick": 62, "down_for": 25},
      {"district": "Boezem", "at_tick": 75, "down_for": 30}
    ]
  }
  `

test "a polder stops pumping into a full boezem, even with --calm" with scenarios {
  expected = """
    Water levels and log sizes (* marks a step that was replayed)
    step  Polder   log  Boezem   log  traveling  rain  outflow
       0      40     0     100     0          0     0        0
       1      40     1      95     1         10    10        5
       2      40     2     100     2         10    20       10
       3      40     3     105     3         10    30       15
       4      40     2     110     2         10    40       20
       5      55     3     112     3          0    55       28
       6      60     4     107     4          0    70       43
       7      60     2     102     2          0    74       52
       8      50     3      97     3         10    74       57
       9      40     4     102     4         10    74       62
      10      30     2     107     2         10    74       67
      11      30     3     112     3          0    74       72
      12      30     4     107     4          0    74       77

    No district crashed.

    district  level  steps replayed  ticks waited  checkpoints  peak log  final log
    Polder       30               0             0            4         4          1
    Boezem      107               0             0            4         4          1

    Ticks: 127
    Messages: 76 sent, 0 lost, 0 duplicated
    Water: 137 stored + 0 traveling = 140 at the start + 74 rain - 77 outflow

    Floods and pump stops
    steps 5 to 7: Boezem had a pump stop
    step 5: Boezem spilled 3
    steps 6 to 7: Polder spilled 14
    step 12: Boezem had a pump stop
    Outflow: 60 to sea + 17 spilled

    """
  expect_output("--floods --calm", stopped_polder, expected)
}

test "crashes at both ends of a stopped pump don't change the flood report" with scenarios {
  expected = """
    Water levels and log sizes (* marks a step that was replayed)
    step  Polder   log  Boezem   log  traveling  rain  outflow
       0      40     0     100     0          0     0        0
       1      40     1      95     1         10    10        5
       2      40     2     100     2         10    20       10
       3      40     3     105     3         10    30       15
       4      40*    2     110     2         10    40       20
       5      55*    3     112     3          0    55       28
       6      60*    4     107     4          0    70       43
       7      60     3     102*    5          0    74       52
       8      50     3      97     6         10    74       57
       9      40     4     102     4         10    74       62
      10      30     5     107     5         10    74       67
      11      30     6     112     6          0    74       72
      12      30     7     107     4          0    74       77

    Crashes
    tick 62: Polder crashed at step 6
      tick 87: spare 1 took over from the checkpoint at step 3
      tick 113: it caught up, having replayed steps 4 to 6
    tick 75: Boezem crashed at step 7
      tick 105: spare 2 took over from the checkpoint at step 6
      tick 115: it caught up, having replayed step 7

    district  level  steps replayed  ticks waited  checkpoints  peak log  final log
    Polder       30               3            28            4         7          1
    Boezem      107               1            14            4         6          1

    Ticks: 132
    Messages: 110 sent, 0 lost, 110 duplicated
    Water: 137 stored + 0 traveling = 140 at the start + 74 rain - 77 outflow

    Floods and pump stops
    steps 5 to 7: Boezem had a pump stop
    step 5: Boezem spilled 3
    steps 6 to 7: Polder spilled 14
    step 12: Boezem had a pump stop
    Outflow: 60 to sea + 17 spilled

    """
  expect_output("--floods", stopped_polder, expected)
}

test "an exempt pump runs on, and a later pump lifts a stopped one's water" with scenarios {
  input = `
    {
      "steps": 6,
      "districts": [
        {"name": "Polder", "start": 50, "limit": 60, "target": 10, "sea_pump": 1},
        {"name": "Town", "start": 20, "limit": 20, "rain": [0, 9]},
        {"name": "Boezem", "start": 30, "limit": 30, "sea_pump": 3,
         "pump_stop": {"stop_at": 30, "resume_at": 20}},
        {"name": "Lake", "start": 0, "limit": 99, "pump_stop": {"stop_at": 16, "resume_at": 0}}
      ],
      "pumps": [
        {"from": "Polder", "to": "Boezem", "rate": 40, "exempt": false},
        {"from": "Polder", "to": "Lake", "rate": 8, "exempt": true},
        {"from": "Town", "to": "Boezem", "rate": 4, "exempt": true}
      ],
      "crashes": [{"district": "Boezem", "at_tick": 25, "down_for": 30}]
    }
    `
  expected = """
    Water levels and log sizes (* marks a step that was replayed)
    step  Polder   log  Town   log  Boezem   log  Lake   log  traveling  rain  outflow
       0      50     0    20     0      30     0     0     0          0     0        0
       1      41     2    16     1      27*    1     0     0         12     0        4
       2      32     4    20     2      28*    2     8     0         12     9        9
       3      23     6    16     3      29     3    16     0         12     9       13
       4      14     8    12     4      30     4    24     0         12     9       17
       5      10    10     8     5      30     5    32     0          7     9       22
       6      10    12     4     6      30     6    35     0          4     9       26

    Crashes
    tick 25: Boezem crashed at step 2
      tick 55: spare 1 took over from the checkpoint at step 0
      tick 57: it caught up, having replayed steps 1 to 2

    district  level  steps replayed  ticks waited  checkpoints  peak log  final log
    Polder       10               0            19            2        12          2
    Town          4               0             0            2         6          1
    Boezem       30               2             1            2         6          1
    Lake         35               0            10            2         0          0

    Ticks: 71
    Messages: 86 sent, 0 lost, 0 duplicated
    Water: 79 stored + 4 traveling = 100 at the start + 9 rain - 26 outflow

    Floods and pump stops
    steps 1 to 6: Boezem had a pump stop
    step 2: Town spilled 1
    steps 4 to 6: Lake had a pump stop
    steps 5 to 6: Boezem spilled 2
    Outflow: 23 to sea + 3 spilled

    """
  expect_output("--floods", input, expected)
}

test "a spare gets its orders 16 at a time, on each pump" with scenarios {
  input = `
    {
      "steps": 60,
      "districts": [
        {"name": "A", "start": 300, "limit": 300},
        {"name": "B", "start": 0, "limit": 80, "sea_pump": 3,
         "pump_stop": {"stop_at": 50, "resume_at": 10}}
      ],
      "pumps": [{"from": "A", "to": "B", "rate": 4}, {"from": "A", "to": "B", "rate": 2}],
      "timing": {"steps_per_checkpoint": 50, "ticks_per_report": 400},
      "crashes": [{"district": "A", "at_tick": 455, "down_for": 20}]
    }
    `
  expected = """
    Water levels and log sizes (* marks a step that was replayed)
    step    A   log   B   log  traveling  rain  outflow
       0  300     0   0     0          0     0        0
      15  210*   30  42    30          6     0       42
      30  192*   60  21    60          0     0       87
      45  126*   90  36    90          6     0      132
      60   96    22  27   120          0     0      177

    Crashes
    tick 455: A crashed at step 45
      tick 475: spare 1 took over from the checkpoint at step 0
      tick 520: it caught up, having replayed steps 1 to 45

    district  level  steps replayed  ticks waited  checkpoints  peak log  final log
    A            96              45             1            2       112          2
    B            27               0            52            2       120          2

    Ticks: 876
    Messages: 454 sent, 0 lost, 0 duplicated
    Water: 123 stored + 0 traveling = 300 at the start + 0 rain - 177 outflow

    Floods and pump stops
    steps 19 to 34: B had a pump stop
    steps 51 to 60: B had a pump stop
    Outflow: 177 to sea + 0 spilled

    """
  expect_output("--every 15 --floods", input, expected)
}

test "districts that stop each other both recover" with scenarios {
  input = `
    {
      "steps": 8,
      "districts": [
        {"name": "A", "start": 20, "limit": 25, "sea_pump": 3,
         "pump_stop": {"stop_at": 20, "resume_at": 12}},
        {"name": "B", "start": 18, "limit": 25, "sea_pump": 1,
         "pump_stop": {"stop_at": 17, "resume_at": 16}}
      ],
      "pumps": [{"from": "A", "to": "B", "rate": 6}, {"from": "B", "to": "A", "rate": 2}],
      "timing": {"ticks_per_step": 2},
      "network": {"min_delay": 3, "max_delay": 3},
      "crashes": [
        {"district": "A", "at_tick": 12, "down_for": 4},
        {"district": "B", "at_tick": 12, "down_for": 9}
      ]
    }
    `
  expected = """
    Water levels and log sizes (* marks a step that was replayed)
    step   A   log   B   log  traveling  rain  outflow
       0  20     0  18     0          0     0        0
       1  17*    2  17*    2          0     0        4
       2  14*    4  16*    4          0     0        8
       3   5*    6  15*    6          6     0       12
       4   0*    8  18*    8          4     0       16
       5   0    10  17    10          2     0       19
       6   0    12  14    12          2     0       22
       7   0    14  11    14          2     0       25
       8   0    16   8     8          2     0       28

    Crashes
    tick 12: A crashed at step 4
      tick 16: spare 1 took over from the checkpoint at step 0
      tick 31: it caught up, having replayed steps 1 to 4
    tick 12: B crashed at step 4
      tick 21: spare 2 took over from the checkpoint at step 0
      tick 33: it caught up, having replayed steps 1 to 4

    district  level  steps replayed  ticks waited  checkpoints  peak log  final log
    A             0               4            25            2        16          2
    B             8               4            22            2        14          2

    Ticks: 54
    Messages: 136 sent, 0 lost, 0 duplicated
    Water: 8 stored + 2 traveling = 38 at the start + 0 rain - 28 outflow

    """
  expect_output("", input, expected)
}

test "a stop that would resume below the target is refused" with scenarios {
  input = `
    {
      "steps": 2,
      "districts": [
        {"name": "Boezem", "start": 100, "limit": 120, "target": 100,
         "pump_stop": {"stop_at": 110, "resume_at": 99}}
      ]
    }
    `
  with_tool(() => {
    expect run_command("", input: input) == CommandResult {
      exit_code: 1,
      stderr: "districts: Boezem's pump stop needs target <= resume_at < stop_at <= limit\n",
    }
  })
}
