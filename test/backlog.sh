#!/bin/sh
# Plays runs in which a receiver falls so far behind that its sender logs over half a million flows.
# Each takes a second or two, but many minutes if a step's work grows with the size of the log.
set -e

# Takes the scenario's timing, network and crashes.
play() {
  cat > backlog.json <<END
{
  "steps": 1000000,
  "districts": [{"name": "A", "start": 9, "limit": 9}, {"name": "B", "start": 0, "limit": 9}],
  "pumps": [{"from": "A", "to": "B", "rate": 1}],
  "timing": {"ticks_per_step": 1, "steps_per_checkpoint": 1, $1},
  "network": {$2},
  "crashes": [$3]
}
END
  timeout 60 "$PROGRAM" backlog.json --every 100000 > out
  test "$(awk '$1 == "A" { print $6 }' out)" -gt 500000
  grep -qx 'Water: 9 stored + 0 traveling = 9 at the start + 0 rain - 0 outflow' out
}

# Flows are lost faster than they're resent.
play '"ticks_per_report": 5' '"loss_percent": 50' ''
