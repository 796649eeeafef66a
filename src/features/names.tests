// How districts' names are matched and printed.
import server/scenarios
import ../main { expect_output }

test "a name may be typed another way in a pump or a crash, and is printed as its district has it"
    with scenarios {
  input = `
    {
      "steps": 3,
      "districts": [
        {"name": "De Hoek", "start": 9, "limit": 9},
        {"name": "Frysl\u00e2n", "start": 0, "limit": 5}
      ],
      "pumps": [{"from": "De\u00a0 Hoek", "to": "Frysla\u0302n", "rate": 4}],
      "crashes": [{"district": "Frysla\u0302n ", "at_tick": 25, "down_for": 2}]
    }
    `
  expected = """
    Water levels and log sizes (* marks a step that was replayed)
    step  De Hoek   log  Fryslân   log  traveling  rain  outflow
       0        9     0        0     0          0     0        0
       1        5     1        0*    0          4     0        0
       2        1     2        4*    0          4     0        0
       3        0     3        5     0          1     0        3

    Crashes
    tick 25: Fryslân crashed at step 2
      tick 27: spare 1 took over from the checkpoint at step 0
      tick 29: it caught up, having replayed steps 1 to 2

    district  level  steps replayed  ticks waited  checkpoints  peak log  final log
    De Hoek       0               0             0            1         3          1
    Fryslân       5               2             1            1         0          0

    Ticks: 38
    Messages: 13 sent, 0 lost, 0 duplicated
    Water: 5 stored + 1 traveling = 9 at the start + 0 rain - 3 outflow

    Floods and pump stops
    step 3: Fryslân spilled 3
    Outflow: 0 to sea + 3 spilled

    """
  expect_output("--floods", input, expected)
}
