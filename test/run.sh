#!/bin/sh
# Runs the built program, $PROGRAM, in an empty folder.
set -eu

printf 'time,rain_mm\n2020-01-01T00:00,0\n2020-01-01T01:00,0.1\n' > rain.csv
printf 'time,litres\n2020-01-01T00:00,90.000\n2020-01-01T01:00,85.000\n' > expected
"$PROGRAM" levels rain.csv --roof 50 --use 240 --tank 100 > out
diff expected out

"$PROGRAM" --help | grep -q usage
