#!/bin/sh
# Plays each example through the built program, $PROGRAM, with many seeds. However the faults fall,
# the levels and the flood report have to be those of a calm run.
set -e

# Prints the table of steps without its log sizes and replay marks, and then the water balance and
# the flood report.
water() {
  "$PROGRAM" "$@" --floods > out
  awk '/^ *[0-9]/ {
    gsub(/\*/, "")
    for (i = 3; i < NF - 2; i += 2) $i = ""
    print
  }' out
  sed -n '/^Water: /,$p' out
}

for example in "$(dirname "$0")"/../examples/*.json; do
  water "$example" --calm > calm
  test "$(wc -l < calm)" -gt 10
  grep -q '^Outflow: ' calm
  for seed in $(seq 50); do
    water "$example" --seed "$seed" > troubled
    grep -q 'caught up' out
    diff calm troubled
  done
done
