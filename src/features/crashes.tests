// How a scenario's crashes are played and told.
import server/scenarios { CommandResult, run_command, write_file }
import ../main { with_tool }

test "crashes are told in order of time, and a spare may crash before it has caught up"
    with scenarios {
  input = `
    {
      "steps": 10,
      "districts": [
        {"name": "Top", "start": 50, "limit": 50},
        {"name": "Middle", "start": 0, "limit": 50, "rain": [1, 0, 4]},
        {"name": "Bottom", "start": 0, "limit": 20, "sea_pump": 1}
      ],
      "pumps": [
        {"from": "Top", "to": "Middle", "rate": 4},
        {"from": "Middle", "to": "Bottom", "rate": 3}
      ],
      "crashes": [
        {"district": "Middle", "at_tick": 118, "down_for": 2},
        {"district": "Middle", "at_tick": 85, "down_for": 30}
      ]
    }
    `
  expected = """
    Water levels and log sizes (* marks a step that was replayed)
    step  Top   log  Middle   log  Bottom   log  traveling  rain  outflow
       0   50     0       0     0       0     0          0     0        0
       1   46     1       0     1       0     0          5     1        0
       2   42     2       1     2       0     0          7     1        1
       3   38     3       6     3       2     0          7     5        2
       4   34     4       7     4       4     0          7     5        3
       5   30     5       8     5       6     0          7     5        4
       6   26     2       9*    2       8     0          7     5        5
       7   22     3      10*    3      10     0          7     5        6
       8   18     4      11*    4      12     0          7     5        7
       9   14     5      12     5      14     0          7     5        8
      10   10     6      13     6      16     0          7     5        9

    Crashes
    tick 85: Middle crashed at step 8
      tick 115: spare 1 took over from the checkpoint at step 5
      it replayed step 6 before it crashed too
    tick 118: Middle crashed at step 6
      tick 120: spare 2 took over from the checkpoint at step 5
      tick 124: it caught up, having replayed steps 6 to 8

    district  level  steps replayed  ticks waited  checkpoints  peak log  final log
    Top          10               0             0            2         6          1
    Middle       13               4             4            2         6          1
    Bottom       16               0            26            2         0          0

    Ticks: 132
    Messages: 85 sent, 0 lost, 0 duplicated
    Water: 39 stored + 7 traveling = 50 at the start + 5 rain - 9 outflow

    """
  with_tool(() => {
    write_file("boards/chain.json", input)
    expect run_command("boards/chain.json") == CommandResult { stdout: expected }
  })
}

test "a crash of a district that's already down is refused, even if it's listed first"
    with scenarios {
  input = `
    {
      "steps": 2,
      "districts": [{"name": "A", "start": 0, "limit": 9}],
      "crashes": [
        {"district": "A", "at_tick": 14, "down_for": 1},
        {"district": "A", "at_tick": 10, "down_for": 5}
      ]
    }
    `
  with_tool(() => {
    expect run_command("", input: input) == CommandResult {
      exit_code: 1,
      stderr: "districts: A can't crash at tick 14, as it's already down\n",
    }
  })
}
