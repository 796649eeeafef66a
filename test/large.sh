#!/bin/sh
# Plays a year of hourly steps for a ring of districts through the built program, $PROGRAM, with a
# poor network and 400 crashes. The water has to end up as it does in a calm run.
set -e

awk -v count="${DISTRICTS:-50}" -v steps="${STEPS:-8760}" '
  function comma(index_) { return index_ == 0 ? "" : "," }
  BEGIN {
    printf "{\"steps\": %d, \"districts\": [", steps
    for (d = 0; d < count; d++) {
      printf "%s{\"name\": \"D%d\", \"start\": 50, \"target\": 40, \"limit\": 200, ", comma(d), d
      printf "\"sea_pump\": %d, \"rain\": [", d % 5 * 3
      for (s = 0; s < steps; s++) printf "%s%d", comma(s), (s * 7 + d * 3) % 13
      printf "]}"
    }

    printf "], \"pumps\": ["
    for (p = 0; p < 2 * count; p++) {
      from = p % count
      to = (from + (p < count ? 1 : 7)) % count
      printf "%s{\"from\": \"D%d\", \"to\": \"D%d\", \"rate\": %d}", comma(p), from, to, p % 9 + 1
    }

    printf "], \"crashes\": ["
    for (c = 0; c < 400; c++) {
      printf "%s{\"district\": \"D%d\", ", comma(c), c * 17 % count
      printf "\"at_tick\": %d, \"down_for\": %d}", 30 + c * int(steps / 40), 1 + c % 90
    }

    print "], \"network\": {\"loss_percent\": 20, \"duplicate_percent\": 10, \"max_delay\": 4}}"
  }' > large.json

"$PROGRAM" large.json > troubled
"$PROGRAM" large.json --calm --every 1000 > calm
test "$(grep -c 'it caught up' troubled)" = 400
test "$(grep '^Water: ' troubled)" = "$(grep '^Water: ' calm)"
test "$(awk '/^D[0-9]/ { print $2 }' troubled)" = "$(awk '/^D[0-9]/ { print $2 }' calm)"

# So does the flood report, if every district has a pump stop.
sed 's/"limit": 200,/& "pump_stop": {"stop_at": 120, "resume_at": 60},/g' large.json > stops.json
"$PROGRAM" stops.json --floods > troubled
"$PROGRAM" stops.json --floods --calm --every 1000 > calm
test "$(grep -c 'it caught up' troubled)" = 400
grep -q 'had a pump stop' calm
grep -q ': D[0-9]* spilled' calm
test "$(sed -n '/^Water: /,$p' troubled)" = "$(sed -n '/^Water: /,$p' calm)"
