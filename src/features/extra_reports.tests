// A district reports again as soon as it has all 16 flows that its latest report could bring.
import server/scenarios
import ../main { expect_output }

test "15 flows bring no extra report" with scenarios {
  input = `
    {
      "steps": 15,
      "districts": [
        {"name": "A", "start": 50, "limit": 100},
        {"name": "B", "start": 50, "limit": 100}
      ],
      "pumps": [{"from": "A", "to": "B", "rate": 1}],
      "timing": {"ticks_per_step": 10, "ticks_per_report": 1000}
    }
    `
  expected = """
    Water levels and log sizes (* marks a step that was replayed)
    step   A   log   B   log  traveling  rain  outflow
       0  50     0  50     0          0     0        0
       5  45     5  54     0          1     0        0
      10  40    10  59     0          1     0        0
      15  35    15  64     0          1     0        0

    No district crashed.

    district  level  steps replayed  ticks waited  checkpoints  peak log  final log
    A            35               0             0            3        15          1
    B            64               0             0            3         0          0

    Ticks: 1002
    Messages: 17 sent, 0 lost, 0 duplicated
    Water: 99 stored + 1 traveling = 100 at the start + 0 rain - 0 outflow

    """
  expect_output("--every 5", input, expected)
}

test "16 flows bring an extra report, even if no more are to come" with scenarios {
  input = `
    {
      "steps": 16,
      "districts": [
        {"name": "A", "start": 50, "limit": 100},
        {"name": "B", "start": 50, "limit": 100}
      ],
      "pumps": [{"from": "A", "to": "B", "rate": 1}],
      "timing": {"ticks_per_step": 10, "ticks_per_report": 1000}
    }
    `
  expected = """
    Water levels and log sizes (* marks a step that was replayed)
    step   A   log   B   log  traveling  rain  outflow
       0  50     0  50     0          0     0        0
       5  45     5  54     0          1     0        0
      10  40    10  59     0          1     0        0
      15  35    15  64     0          1     0        0
      16  34    16  65     0          1     0        0

    No district crashed.

    district  level  steps replayed  ticks waited  checkpoints  peak log  final log
    A            34               0             0            4        16          1
    B            65               0             0            4         0          0

    Ticks: 1002
    Messages: 19 sent, 0 lost, 0 duplicated
    Water: 99 stored + 1 traveling = 100 at the start + 0 rain - 0 outflow

    """
  expect_output("--every 5", input, expected)
}

test "one report is sent when a regular and an extra one fall in the same tick" with scenarios {
  input = `
    {
      "steps": 20,
      "districts": [
        {"name": "A", "start": 50, "limit": 100},
        {"name": "B", "start": 50, "limit": 100}
      ],
      "pumps": [{"from": "A", "to": "B", "rate": 1}],
      "timing": {"ticks_per_step": 10, "ticks_per_report": 160}
    }
    `
  expected = """
    Water levels and log sizes (* marks a step that was replayed)
    step   A   log   B   log  traveling  rain  outflow
       0  50     0  50     0          0     0        0
       5  45     5  54     0          1     0        0
      10  40    10  59     0          1     0        0
      15  35    15  64     0          1     0        0
      20  30     6  69     0          1     0        0

    No district crashed.

    district  level  steps replayed  ticks waited  checkpoints  peak log  final log
    A            30               0             0            4        16          1
    B            69               0             0            4         0          0

    Ticks: 322
    Messages: 23 sent, 0 lost, 0 duplicated
    Water: 99 stored + 1 traveling = 100 at the start + 0 rain - 0 outflow

    """
  expect_output("--every 5", input, expected)
}

test "a healthy district's extra reports keep its sender's log short" with scenarios {
  input = `
    {
      "steps": 40,
      "districts": [
        {"name": "A", "start": 50, "limit": 100},
        {"name": "B", "start": 50, "limit": 100}
      ],
      "pumps": [{"from": "A", "to": "B", "rate": 1}],
      "timing": {"ticks_per_step": 10, "ticks_per_report": 1000}
    }
    `
  expected = """
    Water levels and log sizes (* marks a step that was replayed)
    step   A   log   B   log  traveling  rain  outflow
       0  50     0  50     0          0     0        0
       5  45     5  54     0          1     0        0
      10  40    10  59     0          1     0        0
      15  35    15  64     0          1     0        0
      20  30     6  69     0          1     0        0
      25  25    11  74     0          1     0        0
      30  20    16  79     0          1     0        0
      35  15     6  84     0          1     0        0
      40  10    11  89     0          1     0        0

    No district crashed.

    district  level  steps replayed  ticks waited  checkpoints  peak log  final log
    A            10               0             0            8        18          1
    B            89               0             0            8         0          0

    Ticks: 1002
    Messages: 44 sent, 0 lost, 0 duplicated
    Water: 99 stored + 1 traveling = 100 at the start + 0 rain - 0 outflow

    """
  expect_output("--every 5", input, expected)
}

test "a spare that was down for four hours doesn't sit idle between reports" with scenarios {
  input = `
    {
      "steps": 1440,
      "districts": [
        {"name": "A", "start": 50, "limit": 100},
        {"name": "B", "start": 50, "limit": 100},
        {"name": "C", "start": 50, "limit": 100}
      ],
      "pumps": [{"from": "A", "to": "B", "rate": 1}, {"from": "B", "to": "C", "rate": 1}],
      "timing": {"ticks_per_step": 60, "ticks_per_report": 900},
      "crashes": [{"district": "B", "at_tick": 3600, "down_for": 14400}]
    }
    `
  expected = """
    Water levels and log sizes (* marks a step that was replayed)
    step   A   log   B   log    C   log  traveling  rain  outflow
       0  50     0  50     0   50     0          0     0        0
     240   0   201   0    11  100     0          0     0       50
     480   0    21   0    21  100     0          0     0       50
     720   0    21   0    21  100     0          0     0       50
     960   0    21   0    21  100     0          0     0       50
    1200   0    21   0    21  100     0          0     0       50
    1440   0    21   0    21  100     0          0     0       50

    Crashes
    tick 3600: B crashed at step 59
      tick 18000: spare 1 took over from the checkpoint at step 55
      tick 18005: it caught up, having replayed steps 56 to 59

    district  level  steps replayed  ticks waited  checkpoints  peak log  final log
    A             0               0             0          288       261          1
    B             0               4             2          288        24          1
    C           100               0         14347          288         0          0

    Ticks: 87302
    Messages: 3432 sent, 0 lost, 0 duplicated
    Water: 100 stored + 0 traveling = 150 at the start + 0 rain - 50 outflow

    """
  expect_output("--every 240", input, expected)
}

test "a spare gets its flows as fast as it can step" with scenarios {
  input = `
    {
      "steps": 100,
      "districts": [
        {"name": "A", "start": 50, "limit": 100},
        {"name": "B", "start": 50, "limit": 100},
        {"name": "C", "start": 50, "limit": 100}
      ],
      "pumps": [{"from": "A", "to": "B", "rate": 1}, {"from": "B", "to": "C", "rate": 1}],
      "timing": {"ticks_per_step": 1, "ticks_per_report": 200},
      "crashes": [{"district": "B", "at_tick": 10, "down_for": 40}]
    }
    `
  expected = """
    Water levels and log sizes (* marks a step that was replayed)
    step   A   log   B   log    C   log  traveling  rain  outflow
       0  50     0  50     0   50     0          0     0        0
      20  30    20  49    11   69     0          2     0        0
      40  10    40  49    11   89     0          2     0        0
      60   0    56  40    16  100     0          1     0        9
      80   0    61  20    21  100     0          1     0       29
     100   0    66   0    11  100     0          1     0       49

    Crashes
    tick 10: B crashed at step 9
      tick 50: spare 1 took over from the checkpoint at step 5
      tick 55: it caught up, having replayed steps 6 to 9

    district  level  steps replayed  ticks waited  checkpoints  peak log  final log
    A             0               0             0           20        69          1
    B             0               4             2           20        24          1
    C           100               0            46           20         0          0

    Ticks: 251
    Messages: 279 sent, 0 lost, 0 duplicated
    Water: 100 stored + 1 traveling = 150 at the start + 0 rain - 49 outflow

    """
  expect_output("--every 20", input, expected)
}

test "a spare asks again on each pump, and no more often if every message comes twice"
    with scenarios {
  input = `
    {
      "steps": 60,
      "districts": [
        {"name": "A", "start": 50, "limit": 100},
        {"name": "B", "start": 50, "limit": 100},
        {"name": "C", "start": 50, "limit": 100}
      ],
      "pumps": [{"from": "A", "to": "C", "rate": 1}, {"from": "B", "to": "C", "rate": 1}],
      "timing": {"ticks_per_step": 10, "ticks_per_report": 400},
      "crashes": [{"district": "C", "at_tick": 25, "down_for": 400}],
      "network": {"min_delay": 3, "max_delay": 3, "duplicate_percent": 100}
    }
    `
  expected = """
    Water levels and log sizes (* marks a step that was replayed)
    step   A   log   B   log    C   log  traveling  rain  outflow
       0  50     0  50     0   50     0          0     0        0
      10  40    10  40    10   68     0          2     0        0
      20  30    20  30    20   88     0          2     0        0
      30  20    30  20    30  100     0          2     0        8
      40  10    40  10    40  100     0          2     0       28
      50   0     6   0     6  100     0          2     0       48
      60   0    16   0    16  100     0          0     0       50

    Crashes
    tick 25: C crashed at step 2
      tick 425: spare 1 took over from the checkpoint at step 0
      tick 431: it caught up, having replayed steps 1 to 2

    district  level  steps replayed  ticks waited  checkpoints  peak log  final log
    A             0               0             0           12        44          1
    B             0               0             0           12        44          1
    C           100               2             5           12         0          0

    Ticks: 828
    Messages: 304 sent, 0 lost, 304 duplicated
    Water: 100 stored + 0 traveling = 150 at the start + 0 rain - 50 outflow

    """
  expect_output("--every 10", input, expected)
}

test "an extra report to a sender that's down is made up for by the next regular one"
    with scenarios {
  input = `
    {
      "steps": 60,
      "districts": [
        {"name": "A", "start": 50, "limit": 100},
        {"name": "B", "start": 50, "limit": 100}
      ],
      "pumps": [{"from": "A", "to": "B", "rate": 1}],
      "timing": {"ticks_per_step": 10, "ticks_per_report": 100},
      "crashes": [
        {"district": "B", "at_tick": 25, "down_for": 400},
        {"district": "A", "at_tick": 427, "down_for": 20}
      ]
    }
    `
  expected = """
    Water levels and log sizes (* marks a step that was replayed)
    step   A   log    B   log  traveling  rain  outflow
       0  50     0   50     0          0     0        0
      10  40    10   59     0          1     0        0
      20  30    20   69     0          1     0        0
      30  20    30   79     0          1     0        0
      40  10    40   89     0          1     0        0
      50   0    50   99     0          1     0        0
      60   0    46  100     0          0     0        0

    Crashes
    tick 25: B crashed at step 2
      tick 425: spare 1 took over from the checkpoint at step 0
      tick 427: it caught up, having replayed steps 1 to 2
    tick 427: A crashed at step 42
      tick 447: spare 2 took over from the checkpoint at step 40
      tick 448: it caught up, having replayed steps 41 to 42

    district  level  steps replayed  ticks waited  checkpoints  peak log  final log
    A             0               2             0           12        52          1
    B           100               2            85           12         0          0

    Ticks: 626
    Messages: 117 sent, 0 lost, 0 duplicated
    Water: 100 stored + 0 traveling = 100 at the start + 0 rain - 0 outflow

    """
  expect_output("--every 10", input, expected)
}
