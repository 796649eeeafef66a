#!/bin/sh
# Tests the built program, $PROGRAM. It runs in an empty folder.
set -e

echo '{"steps": 2, "districts": [{"name": "A", "start": 3, "limit": 9}]}' | "$PROGRAM" > out
grep -qF '1 district' out
