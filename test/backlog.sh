#!/bin/sh
# Plays runs in which a receiver falls so far behind that its sender logs over half a million flows.
# Each takes a second or two, but many minutes if a step's work grows with the size of the log.
set -e

# Takes the scenario's timing, network and crashes, and sets peak_log.
measure() {
  cat > backlog.json <<END
{
  "steps": 1000000,
  "districts": [{"name": "A", "start": 9, "limit": 9}, {"name": "B", "start": 0, "limit": 9}],
  "pumps": [{"from": "A", "to": "B", "rate": 1}],
  "timing": {"ticks_per_step": 1, "steps_per_checkpoint": 1, $1},
  "network": {$2},
  "crashes": [$3]
}
END
  timeout 60 "$PROGRAM" backlog.json --every 100000 > out
  peak_log=$(awk '$1 == "A" { print $6 }' out)
  grep -qx 'Water: 9 stored + 0 traveling = 9 at the start + 0 rain - 0 outflow' out
}

play() {
  measure "$@"
  test "$peak_log" -gt 500000
}

# Flows are lost faster than they're resent.
play '"ticks_per_report": 5' '"loss_percent": 50' ''

# The receiver is down, and meanwhile the sender restarts from a checkpoint with a long log.
play '"ticks_per_report": 5' '' '
  {"district": "B", "at_tick": 5, "down_for": 900000},
  {"district": "A", "at_tick": 800000, "down_for": 10}'

# Rare reports alone don't make a log long, but with a little loss they do.
measure '"ticks_per_report": 900000' '' ''
test "$peak_log" = 22
play '"ticks_per_report": 900000' '"loss_percent": 1' ''

# News of the receiver's checkpoints is slow to arrive.
play '"ticks_per_report": 1000' '"min_delay": 400000, "max_delay": 400000' ''

# Checkpoints are slow to become durable.
play '"ticks_per_save": 900000' '' ''

# A dry polder gets 900,000 steps ahead of its boezem's orders, and crashes on the way.
cat > dry.json <<END
{
  "steps": 1000000,
  "districts": [
    {"name": "A", "start": 0, "limit": 9},
    {"name": "B", "start": 9, "limit": 9, "pump_stop": {"stop_at": 5, "resume_at": 2}}
  ],
  "pumps": [{"from": "A", "to": "B", "rate": 1}],
  "timing": {"ticks_per_step": 1},
  "crashes": [
    {"district": "B", "at_tick": 5, "down_for": 900000},
    {"district": "A", "at_tick": 800000, "down_for": 10}
  ]
}
END
timeout 60 "$PROGRAM" dry.json --every 100000 > out
ticks_waited=$(awk '$1 == "A" { print $4 }' out)
test "$ticks_waited" = 0
test "$(grep -c 'it caught up' out)" = 2
