#!/bin/sh
# Plays a dry year of hourly steps for 400 polders and a boezem, on a millisecond clock, so nearly
# every message arrives in a tick of its own. It takes under half a minute, but several minutes if a
# tick's work grows with the board.
set -e

library=$(cat "$(dirname "$0")/scenario.awk")

awk "$library"'
  BEGIN {
    for (p = 0; p < 400; p++) {
      district("P" p, "start=30 target=30 limit=60")
      pump("P" p, "B", 5)
    }

    district("B", "start=90 target=90 limit=120 sea_pump=2000")
    pump_stop("B", 110, 100)
    set("timing", "ticks_per_step", 3600000)
    set("timing", "ticks_per_save", 3000)
    set("timing", "ticks_per_report", 900000)
    set("network", "max_delay", 5000)
    print_scenario(8760)
  }' > year.json

timeout 120 "$PROGRAM" year.json --every 1000 > out
grep -qx 'Water: 12090 stored + 0 traveling = 12090 at the start + 0 rain - 0 outflow' out
