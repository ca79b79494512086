#!/bin/sh
# Runs the built program at its limits.
set -eu

# The longest made-up record, through a pipe.
"$PROGRAM" weather --years 7999 | "$PROGRAM" size - --roof 100 --use 150 > report
grep -q 'from 2001-01-01 to 9999-12-31' report

# Every size that there is. The largest holds exactly one day of this use.
"$PROGRAM" weather --years 1 --annual-rain 0 > dry.csv
"$PROGRAM" size dry.csv --roof 4294967295 --use 1000000 --tanks 0-1000000/1 --csv > sizes.csv
test "$(wc -l < sizes.csv)" -eq 1000002
test "$(tail -n 1 sizes.csv)" = 1000000,1,1,8736,8736,2001-01-02T00:00

# The longest budget, on the largest roof, with a season that runs to the calendar's end.
"$PROGRAM" weather --years 7999 |
  "$PROGRAM" budget - --roof 1000000 --use 1 --season nov-feb=1000000 --tank 1000000 > budget.csv
test "$(wc -l < budget.csv)" -eq $((12 * 7999 + 1))
tail -n 1 budget.csv | grep -q '^9999-12-01T00:00,[0-9.]*,31000000.000,'

# A century of nearly the heaviest rain, where the share of it all is too large for 64 bits.
"$PROGRAM" weather --years 100 --annual-rain 0 | sed 's/,0$/,499.999/' > wet.csv
holding="--runoff 99 --use 1000000"
"$PROGRAM" size wet.csv --roof 4294967295 $holding --tanks 0 --csv | grep -qx 0,0,0,0,0,
"$PROGRAM" levels wet.csv --roof 4294967295 $holding --tank 5 | tail -n 1 | grep -q ',5.000$'
"$PROGRAM" budget wet.csv --roof 1000000 $holding --tank 5 --yearly | tail -n 1 |
  grep -q "^2100-01-01T00:00,$((8760 * 499999 * 990)).000,"
