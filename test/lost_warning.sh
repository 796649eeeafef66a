#!/bin/sh
# A warning that can't be written changes nothing, whether standard error is closed or full.
set -e

echo '{"steps": 1, "districts": [{"name": "A", "start": 5, "limit": 9, "rain": [1, 500]}]}' > late
"$PROGRAM" late > warned 2> warning
grep -q '^districts: warning: ' warning
"$PROGRAM" late > unwarned 2>&-
diff warned unwarned
if [ -w /dev/full ]; then
  "$PROGRAM" late > unwarned 2> /dev/full
  diff warned unwarned
fi
