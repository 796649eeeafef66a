// A district with nothing for a pump to lift goes on without that pump's orders.
import server/scenarios
import ../main { expect_output }

test "a dry polder carries on while its boezem is down" with scenarios {
  input = `
    {
      "steps": 8,
      "districts": [
        {"name": "Polder", "start": 30, "limit": 60, "target": 30},
        {"name": "Boezem", "start": 95, "limit": 120, "target": 90, "sea_pump": 2,
         "pump_stop": {"stop_at": 110, "resume_at": 100}}
      ],
      "pumps": [{"from": "Polder", "to": "Boezem", "rate": 8}],
      "crashes": [{"district": "Boezem", "at_tick": 25, "down_for": 40}]
    }
    `
  expected = """
    Water levels and log sizes (* marks a step that was replayed)
    step  Polder   log  Boezem   log  traveling  rain  outflow
       0      30     0      95     0          0     0        0
       1      30     1      93*    1          0     0        2
       2      30     2      91*    2          0     0        4
       3      30     3      90     2          0     0        5
       4      30     4      90     3          0     0        5
       5      30     5      90     4          0     0        5
       6      30     6      90     5          0     0        5
       7      30     7      90     3          0     0        5
       8      30     4      90     4          0     0        5

    Crashes
    tick 25: Boezem crashed at step 2
      tick 65: spare 1 took over from the checkpoint at step 0
      tick 67: it caught up, having replayed steps 1 to 2

    district  level  steps replayed  ticks waited  checkpoints  peak log  final log
    Polder       30               0             0            2         7          1
    Boezem       90               2             1            2         5          1

    Ticks: 87
    Messages: 54 sent, 0 lost, 0 duplicated
    Water: 120 stored + 0 traveling = 125 at the start + 0 rain - 5 outflow

    """
  expect_output("", input, expected)
}

test "only the polder that's above its target waits for orders" with scenarios {
  input = `
    {
      "steps": 8,
      "districts": [
        {"name": "Low", "start": 20, "limit": 60, "target": 30, "rain": [0, 1, 1, 1, 1, 1]},
        {"name": "High", "start": 55, "limit": 60, "target": 30},
        {"name": "Boezem", "start": 108, "limit": 120, "target": 90, "sea_pump": 2,
         "pump_stop": {"stop_at": 110, "resume_at": 100}}
      ],
      "pumps": [
        {"from": "Low", "to": "Boezem", "rate": 8},
        {"from": "High", "to": "Boezem", "rate": 4}
      ],
      "crashes": [{"district": "Boezem", "at_tick": 25, "down_for": 40}]
    }
    `
  expected = """
    Water levels and log sizes (* marks a step that was replayed)
    step  Low   log  High   log  Boezem   log  traveling  rain  outflow
       0   20     0    55     0     108     0          0     0        0
       1   20     1    51     1     106*    2          4     0        2
       2   21     2    47     2     108*    4          4     1        4
       3   22     3    43     3     110     5          4     2        6
       4   23     4    43     4     112     7          0     3        8
       5   24     5    43     5     110     9          0     4       10
       6   25     6    43     6     108    11          0     5       12
       7   25     7    43     7     106    10          0     5       14
       8   25     4    43     4     104     8          0     5       16

    Crashes
    tick 25: Boezem crashed at step 2
      tick 65: spare 1 took over from the checkpoint at step 0
      tick 67: it caught up, having replayed steps 1 to 2

    district  level  steps replayed  ticks waited  checkpoints  peak log  final log
    Low          25               0             0            2         7          1
    High         43               0            29            2         7          1
    Boezem      104               2             1            2        11          2

    Ticks: 87
    Messages: 106 sent, 0 lost, 0 duplicated
    Water: 172 stored + 0 traveling = 183 at the start + 5 rain - 16 outflow

    Floods and pump stops
    steps 4 to 8: Boezem had a pump stop
    Outflow: 16 to sea + 0 spilled

    """
  expect_output("--floods", input, expected)
}

test "a dry polder waits for flows, though not for orders" with scenarios {
  input = `
    {
      "steps": 8,
      "districts": [
        {"name": "Upland", "start": 10, "limit": 60, "target": 30},
        {"name": "Polder", "start": 30, "limit": 60, "target": 30},
        {"name": "Boezem", "start": 95, "limit": 120, "target": 90, "sea_pump": 2,
         "pump_stop": {"stop_at": 110, "resume_at": 100}}
      ],
      "pumps": [
        {"from": "Upland", "to": "Polder", "rate": 3},
        {"from": "Polder", "to": "Boezem", "rate": 8}
      ],
      "crashes": [
        {"district": "Boezem", "at_tick": 15, "down_for": 60},
        {"district": "Upland", "at_tick": 35, "down_for": 20}
      ]
    }
    `
  expected = """
    Water levels and log sizes (* marks a step that was replayed)
    step  Upland   log  Polder   log  Boezem   log  traveling  rain  outflow
       0      10     0      30     0      95     0          0     0        0
       1      10*    1      30     1      93*    1          0     0        2
       2      10*    2      30     2      91     1          0     0        4
       3      10*    3      30     3      90     2          0     0        5
       4      10     4      30     4      90     3          0     0        5
       5      10     5      30     5      90     4          0     0        5
       6      10     6      30     6      90     5          0     0        5
       7      10     3      30     7      90     3          0     0        5
       8      10     4      30     8      90     4          0     0        5

    Crashes
    tick 15: Boezem crashed at step 1
      tick 75: spare 1 took over from the checkpoint at step 0
      tick 75: it caught up, having replayed step 1
    tick 35: Upland crashed at step 3
      tick 55: spare 2 took over from the checkpoint at step 0
      tick 57: it caught up, having replayed steps 1 to 3

    district  level  steps replayed  ticks waited  checkpoints  peak log  final log
    Upland       10               3             0            2         6          1
    Polder       30               0             9            2         8          1
    Boezem       90               1             1            2         5          1

    Ticks: 91
    Messages: 81 sent, 0 lost, 0 duplicated
    Water: 130 stored + 0 traveling = 135 at the start + 0 rain - 5 outflow

    """
  expect_output("", input, expected)
}

test "a dry polder's spare replays without orders" with scenarios {
  input = `
    {
      "steps": 14,
      "districts": [
        {"name": "Polder", "start": 38, "limit": 60, "target": 30},
        {"name": "Boezem", "start": 95, "limit": 120, "target": 90, "sea_pump": 2,
         "pump_stop": {"stop_at": 110, "resume_at": 100}}
      ],
      "pumps": [{"from": "Polder", "to": "Boezem", "rate": 4}],
      "crashes": [
        {"district": "Boezem", "at_tick": 25, "down_for": 100},
        {"district": "Polder", "at_tick": 85, "down_for": 10}
      ]
    }
    `
  expected = """
    Water levels and log sizes (* marks a step that was replayed)
    step  Polder   log  Boezem   log  traveling  rain  outflow
       0      38     0      95     0          0     0        0
       1      34     1      93*    1          4     0        2
       2      30     2      95*    2          4     0        4
       3      30     3      97     2          0     0        6
       4      30     4      95     3          0     0        8
       5      30     5      93     4          0     0       10
       6      30*    6      91     1          0     0       12
       7      30*    7      90     2          0     0       13
       8      30*    8      90     3          0     0       13
       9      30     9      90     4          0     0       13
      10      30    10      90     5          0     0       13
      11      30    11      90     2          0     0       13
      12      30    12      90     3          0     0       13
      13      30    13      90     4          0     0       13
      14      30    10      90     5          0     0       13

    Crashes
    tick 25: Boezem crashed at step 2
      tick 125: spare 1 took over from the checkpoint at step 0
      tick 127: it caught up, having replayed steps 1 to 2
    tick 85: Polder crashed at step 8
      tick 95: spare 2 took over from the checkpoint at step 5
      tick 97: it caught up, having replayed steps 6 to 8

    district  level  steps replayed  ticks waited  checkpoints  peak log  final log
    Polder       30               3             0            3        13          1
    Boezem       90               2             1            3         5          1

    Ticks: 146
    Messages: 86 sent, 0 lost, 0 duplicated
    Water: 120 stored + 0 traveling = 133 at the start + 0 rain - 13 outflow

    """
  expect_output("", input, expected)
}

test "skipped orders earn an extra report, and are still logged and sent" with scenarios {
  input = `
    {
      "steps": 40,
      "districts": [
        {"name": "Polder", "start": 30, "limit": 60, "target": 30},
        {"name": "Boezem", "start": 95, "limit": 120, "target": 90, "sea_pump": 2,
         "pump_stop": {"stop_at": 110, "resume_at": 100}}
      ],
      "pumps": [{"from": "Polder", "to": "Boezem", "rate": 8}],
      "timing": {"ticks_per_report": 250},
      "crashes": [{"district": "Boezem", "at_tick": 25, "down_for": 330}]
    }
    `
  expected = """
    Water levels and log sizes (* marks a step that was replayed)
    step  Polder   log  Boezem   log  traveling  rain  outflow
       0      30     0      95     0          0     0        0
      10      30    10      90    10          0     0        5
      20      30    20      90    20          0     0        5
      30      30    30      90    30          0     0        5
      40      30    40      90    40          0     0        5

    Crashes
    tick 25: Boezem crashed at step 2
      tick 355: spare 1 took over from the checkpoint at step 0
      tick 357: it caught up, having replayed steps 1 to 2

    district  level  steps replayed  ticks waited  checkpoints  peak log  final log
    Polder       30               0             0            8        40          1
    Boezem       90               2             1            8        40          1

    Ticks: 606
    Messages: 127 sent, 0 lost, 0 duplicated
    Water: 120 stored + 0 traveling = 125 at the start + 0 rain - 5 outflow

    """
  expect_output("--every 10", input, expected)
}

test "an order that comes after its step is ignored" with scenarios {
  input = `
    {
      "steps": 6,
      "districts": [
        {"name": "Polder", "start": 31, "limit": 60, "target": 30},
        {"name": "Boezem", "start": 112, "limit": 120, "target": 90, "sea_pump": 2,
         "pump_stop": {"stop_at": 110, "resume_at": 100}}
      ],
      "pumps": [
        {"from": "Polder", "to": "Boezem", "rate": 8},
        {"from": "Polder", "to": "Boezem", "rate": 1, "exempt": true}
      ],
      "network": {"min_delay": 14, "max_delay": 14, "duplicate_percent": 100}
    }
    `
  expected = """
    Water levels and log sizes (* marks a step that was replayed)
    step  Polder   log  Boezem   log  traveling  rain  outflow
       0      31     0     112     0          0     0        0
       1      30     2     110     1          1     0        2
       2      30     4     109     2          0     0        4
       3      30     6     107     3          0     0        6
       4      30     8     105     4          0     0        8
       5      30    10     103     5          0     0       10
       6      30    12     101     6          0     0       12

    No district crashed.

    district  level  steps replayed  ticks waited  checkpoints  peak log  final log
    Polder       30               0             0            2        12          2
    Boezem      101               0            20            2         6          1

    Ticks: 85
    Messages: 239 sent, 0 lost, 239 duplicated
    Water: 131 stored + 0 traveling = 143 at the start + 0 rain - 12 outflow

    Floods and pump stops
    steps 1 to 6: Boezem had a pump stop
    Outflow: 12 to sea + 0 spilled

    """
  expect_output("--floods", input, expected)
}

test "a dry polder and a wet one share a stopped boezem, with crashes and a poor network"
    with scenarios {
  input = `
    {
      "steps": 20,
      "districts": [
        {"name": "Dry", "start": 30, "limit": 60, "target": 30,
         "rain": [0, 0, 0, 0, 0, 0, 0, 0, 0, 0, 0, 9]},
        {"name": "Wet", "start": 40, "limit": 50, "target": 30, "rain": [10, 10, 10, 10, 15, 15, 4]},
        {"name": "Boezem", "start": 100, "limit": 112, "target": 90, "sea_pump": 5,
         "pump_stop": {"stop_at": 110, "resume_at": 102}}
      ],
      "pumps": [
        {"from": "Dry", "to": "Boezem", "rate": 8},
        {"from": "Wet", "to": "Boezem", "rate": 10}
      ],
      "timing": {"ticks_per_report": 12},
      "network": {"seed": 1, "loss_percent": 25, "duplicate_percent": 20,
                  "min_delay": 2, "max_delay": 9},
      "crashes": [
        {"district": "Boezem", "at_tick": 45, "down_for": 100},
        {"district": "Wet", "at_tick": 160, "down_for": 15}
      ]
    }
    `
  expected = """
    Water levels and log sizes (* marks a step that was replayed)
    step  Dry   log  Wet   log  Boezem   log  traveling  rain  outflow
       0   30     0   40     0     100     0          0     0        0
       4   30     4   40*    4     110*    8         10    40       20
       8   30     8   40     4      97     5         10    74       67
      12   31     8   30     8      97    11          8    83       87
      16   30    12   30    12      90    10          0    83      103
      20   30    16   30    16      90    18          0    83      103

    Crashes
    tick 45: Boezem crashed at step 4
      tick 145: spare 1 took over from the checkpoint at step 0
      tick 192: it caught up, having replayed steps 1 to 4
    tick 160: Wet crashed at step 4
      tick 175: spare 2 took over from the checkpoint at step 0
      tick 197: it caught up, having replayed steps 1 to 4

    district  level  steps replayed  ticks waited  checkpoints  peak log  final log
    Dry          30               0           162            4        16          1
    Wet          30               4           216            4        16          1
    Boezem       90               4           150            4        18          2

    Ticks: 327
    Messages: 318 sent, 78 lost, 49 duplicated
    Water: 150 stored + 0 traveling = 170 at the start + 83 rain - 103 outflow

    Floods and pump stops
    steps 5 to 7: Wet spilled 24
    steps 5 to 7: Boezem had a pump stop
    step 5: Boezem spilled 3
    Outflow: 76 to sea + 27 spilled

    """
  expect_output("--floods --every 4 --seed 7", input, expected)
}
