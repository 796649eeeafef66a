#!/bin/sh
# Plays a dry year of hourly steps for 400 polders and a boezem, on a millisecond clock, so nearly
# every message arrives in a tick of its own. It takes under half a minute, but several minutes if a
# tick's work grows with the board.
set -e

awk 'BEGIN {
  printf "{\"steps\": 8760, \"districts\": ["
  for (p = 0; p < 400; p++) {
    printf "{\"name\": \"P%d\", \"start\": 30, \"target\": 30, \"limit\": 60},", p
  }

  printf "{\"name\": \"B\", \"start\": 90, \"target\": 90, \"limit\": 120, \"sea_pump\": 2000, "
  printf "\"pump_stop\": {\"stop_at\": 110, \"resume_at\": 100}}], \"pumps\": ["
  for (p = 0; p < 400; p++) {
    printf "%s{\"from\": \"P%d\", \"to\": \"B\", \"rate\": 5}", p ? "," : "", p
  }

  printf "], \"network\": {\"max_delay\": 5000}, \"timing\": "
  print "{\"ticks_per_step\": 3600000, \"ticks_per_save\": 3000, \"ticks_per_report\": 900000}}"
}' > year.json

timeout 120 "$PROGRAM" year.json --every 1000 > out
grep -qx 'Water: 12090 stored + 0 traveling = 12090 at the start + 0 rain - 0 outflow' out
