#!/bin/sh
# Plays a year of hourly steps for a ring of districts through the built program, $PROGRAM, with a
# poor network and 400 crashes. The water has to end up as it does in a calm run.
set -e

library=$(cat "$(dirname "$0")/scenario.awk")

# Takes "stops" if every district is to have a pump stop.
ring() {
  awk -v kind="$1" -v count="${DISTRICTS:-50}" -v steps="${STEPS:-8760}" "$library"'
    BEGIN {
      for (d = 0; d < count; d++) {
        district("D" d, "start=50 target=40 limit=200 sea_pump=" (d % 5 * 3))
        if (kind == "stops") pump_stop("D" d, 120, 60)
        for (s = 0; s < steps; s++) rain("D" d, (s * 7 + d * 3) % 13)
      }

      for (p = 0; p < 2 * count; p++) {
        from = p % count
        to = (from + (p < count ? 1 : 7)) % count
        pump("D" from, "D" to, p % 9 + 1)
      }

      for (c = 0; c < 400; c++) crash("D" (c * 17 % count), 30 + c * int(steps / 40), 1 + c % 90)
      set("network", "loss_percent", 20)
      set("network", "duplicate_percent", 10)
      set("network", "max_delay", 4)
      print_scenario(steps)
    }'
}

ring plain > large.json
"$PROGRAM" large.json > troubled
"$PROGRAM" large.json --calm --every 1000 > calm
test "$(grep -c 'it caught up' troubled)" = 400
test "$(grep '^Water: ' troubled)" = "$(grep '^Water: ' calm)"
test "$(awk '/^D[0-9]/ { print $2 }' troubled)" = "$(awk '/^D[0-9]/ { print $2 }' calm)"

# So does the flood report, if every district has a pump stop.
ring stops > stops.json
"$PROGRAM" stops.json --floods > troubled
"$PROGRAM" stops.json --floods --calm --every 1000 > calm
test "$(grep -c 'it caught up' troubled)" = 400
grep -q 'had a pump stop' calm
grep -q ': D[0-9]* spilled' calm
test "$(sed -n '/^Water: /,$p' troubled)" = "$(sed -n '/^Water: /,$p' calm)"
