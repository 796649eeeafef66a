#!/bin/sh
# A run's time has to follow its messages, whatever the board and the clock. So this plays each
# shape of board with each kind of trouble twice: with 50 districts on a coarse clock, and with
# 2,000 on one so fine that few things share a tick. The larger run has longer queues and misses the
# processor's cache more, so its messages cost 2 to 4 times as much. They cost over 100 times as much
# if a tick's work grows with the board.
set -e

# Takes the number of districts, of steps, and of ticks in a unit of time.
scenario() {
  awk -v shape="$shape" -v trouble="$trouble" -v count="$1" -v steps="$2" -v unit="$3" '
    function pump(from, to) {
      printf "%s{\"from\": \"D%d\", \"to\": \"D%d\", \"rate\": 1}", pumps++ ? "," : "", from, to
    }

    function crash(district, at, down_for) {
      printf "%s{\"district\": \"D%d\", ", crashes++ ? "," : "", district
      printf "\"at_tick\": %.0f, \"down_for\": %.0f}", 1 + int(at * unit), down_for * unit
    }

    BEGIN {
      # D0 is the hub. In a fan, its rain makes it need the order for every pump.
      printf "{\"steps\": %d, \"districts\": [", steps
      for (d = 0; d < count; d++) {
        printf "%s{\"name\": \"D%d\", \"start\": 0, \"limit\": 9, ", d ? "," : "", d
        printf "\"sea_pump\": 1, \"pump_stop\": {\"stop_at\": 8, \"resume_at\": 4}, \"rain\": [0"
        if (shape == "fan" && d == 0) for (s = 1; s < steps; s++) printf ",%d", count
        printf "]}"
      }

      printf "], \"pumps\": ["
      for (d = 1; d < count; d++) {
        if (shape == "star") pump(d, 0)
        if (shape == "fan") pump(0, d)
        if (shape == "chain") pump(d - 1, d)
      }

      printf "], \"crashes\": ["
      if (trouble == "crashes") for (d = 0; d < count; d++) crash(d, 10 * steps * d / count, 7)
      if (trouble == "late_spare") crash(count - 1, 10 * steps - 20, 10 * steps)

      printf "], \"timing\": {\"ticks_per_step\": %d, \"ticks_per_save\": %d, ", 10 * unit, unit
      printf "\"ticks_per_report\": %d}, ", (trouble == "rare_reports" ? 1000 : 9) * unit
      printf "\"network\": {\"max_delay\": %d, ", (trouble == "delays" ? 30 : 4) * unit
      faults = trouble == "losses" ? 10 : 0
      printf "\"loss_percent\": %d, \"duplicate_percent\": %d}}\n", faults, faults
    }'
}

# Prints the nanoseconds of processor time for each message, which other scripts' runs don't add to.
cost() {
  scenario "$@" > scenario.json
  (timeout 120 "$PROGRAM" scenario.json --every 1000 > out && times > used) || exit
  sent=$(awk '$1 == "Messages:" { print $2 }' out)
  awk -F '[ms]' -v sent="$sent" 'NR == 2 { print int(($1 * 60 + $2) * 1e9 / sent) }' used
}

for shape in star fan chain; do
  for trouble in delays losses rare_reports crashes late_spare; do
    small=$(cost 50 2000 1)
    large=$(cost 2000 50 100000)
    echo "$shape with $trouble: $small ns a message, and $large if it's large"
    test "$large" -le $((6 * small))
  done
done
