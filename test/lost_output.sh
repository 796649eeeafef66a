#!/bin/sh
# Output that can't be written is reported, and the program exits with 3.
set -e

if [ ! -w /dev/full ]; then
  echo "there's no /dev/full to write to" > "$SKIP_FILE"
  exit 0
fi

status=0
"$PROGRAM" "$(dirname "$0")/../examples/storm.json" > /dev/full 2> complaint || status=$?
test "$status" = 3
grep -q '^districts: output was lost' complaint
