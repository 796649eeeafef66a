#!/bin/sh
# A run's time has to follow its messages, whatever the board and the clock. So this plays each
# shape of board with each kind of trouble twice: with 50 districts on a coarse clock, and with
# 2,000 on one so fine that few things share a tick. The larger run has longer queues and misses the
# processor's cache more, so its messages cost 2 to 4 times as much. They cost over 100 times as much
# if a tick's work grows with the board.
set -e

library=$(cat "$(dirname "$0")/scenario.awk")

# Takes the number of districts, of steps, and of ticks in a unit of time.
scenario() {
  awk -v shape="$shape" -v trouble="$trouble" -v count="$1" -v steps="$2" -v unit="$3" "$library"'
    function outage(d, at, down_for) { crash("D" d, 1 + int(at * unit), down_for * unit) }

    BEGIN {
      for (d = 0; d < count; d++) {
        district("D" d, "start=0 limit=9 sea_pump=1")
        pump_stop("D" d, 8, 4)
        rain("D" d, 0)
      }

      # D0 is the hub. In a fan, its rain makes it need the order for every pump.
      if (shape == "fan") for (s = 1; s < steps; s++) rain("D0", count)
      for (d = 1; d < count; d++) {
        if (shape == "star") pump("D" d, "D0", 1)
        if (shape == "fan") pump("D0", "D" d, 1)
        if (shape == "chain") pump("D" (d - 1), "D" d, 1)
      }

      if (trouble == "crashes") for (d = 0; d < count; d++) outage(d, 10 * steps * d / count, 7)
      if (trouble == "late_spare") outage(count - 1, 10 * steps - 20, 10 * steps)

      set("timing", "ticks_per_step", 10 * unit)
      set("timing", "ticks_per_save", unit)
      set("timing", "ticks_per_report", (trouble == "rare_reports" ? 1000 : 9) * unit)
      set("network", "max_delay", (trouble == "delays" ? 30 : 4) * unit)
      faults = trouble == "losses" ? 10 : 0
      set("network", "loss_percent", faults)
      set("network", "duplicate_percent", faults)
      print_scenario(steps)
    }'
}

# Prints the nanoseconds of processor time for each message, which other scripts' runs don't add to.
cost() {
  scenario "$@" > scenario.json
  (timeout 120 "$PROGRAM" scenario.json --every 1000 > out && times > used) || exit
  sent=$(awk '$1 == "Messages:" { print $2 }' out)
  awk -F '[ms]' -v sent="$sent" 'NR == 2 { print int(($1 * 60 + $2) * 1e9 / sent) }' used
}

for shape in star fan chain; do
  for trouble in delays losses rare_reports crashes late_spare; do
    small=$(cost 50 2000 1)
    large=$(cost 2000 50 100000)
    echo "$shape with $trouble: $small ns a message, and $large if it's large"
    test "$large" -le $((6 * small))
  done
done
