#!/bin/sh
# Plays each example through the built program, $PROGRAM, with many seeds. However the faults fall,
# the levels and the flood report have to be those of a calm run.
set -e

# Prints the table of steps without its log sizes and replay marks, and then the water balance and
# the flood report.
water() {
  "$PROGRAM" "$@" --floods > out
  awk '/^ *[0-9]/ {
    gsub(/\*/, "")
    for (i = 3; i < NF - 2; i += 2) $i = ""
    print
  }' out
  sed -n '/^Water: /,$p' out
}

for example in "$(dirname "$0")"/../examples/*.json; do
  water "$example" --calm > calm
  test "$(wc -l < calm)" -gt 10
  grep -q '^Outflow: ' calm
  for seed in $(seq 50); do
    water "$example" --seed "$seed" > troubled
    grep -q 'caught up' out
    diff calm troubled
  done
done

# Output that can't be written is reported, and exits with 3.
if [ -w /dev/full ]; then
  status=0
  "$PROGRAM" "$example" > /dev/full 2> complaint || status=$?
  test "$status" = 3
  grep -q '^districts: output was lost' complaint
fi

# A warning that can't be written changes nothing.
echo '{"steps": 1, "districts": [{"name": "A", "start": 5, "limit": 9, "rain": [1, 500]}]}' > late
"$PROGRAM" late > warned 2> warning
grep -q '^districts: warning: ' warning
"$PROGRAM" late > unwarned 2>&-
diff warned unwarned
if [ -w /dev/full ]; then
  "$PROGRAM" late > unwarned 2> /dev/full
  diff warned unwarned
fi
