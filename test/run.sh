#!/bin/sh
# Runs the built program, $PROGRAM, on the example.
set -eu
example="$(dirname "$0")/../examples/lotus.json"

"$PROGRAM" inspector "$example" > inspector.txt
grep -q 'Overall rating: critical' inspector.txt
grep -q 'interview with W15' inspector.txt

"$PROGRAM" factory - < "$example" > factory.txt
grep -q 'Overall rating: critical' factory.txt
if grep -E 'W[0-9]|Boiler' factory.txt; then exit 1; fi

# No report is the default, so the confidential one is never printed by accident.
code=0
"$PROGRAM" "$example" > out 2> err || code=$?
test "$code" = 2
test ! -s out
