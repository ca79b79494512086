#!/bin/sh
# Checks the built program's vector code on a typical run, against a simulation in awk that shares
# nothing with it.
set -eu

"$PROGRAM" weather > rain.csv

# Takes a roof, a daily use and a tank.
check() {
  roof=$1 use=$2 tank=$3
  "$PROGRAM" size rain.csv --roof $roof --use $use --csv > sizes.csv

  # There are 300 sizes, and none is dry for more hours than the one before it.
  awk -F, 'NR > 2 && $4 > previous { wrong = 1 } { previous = $4 } END { exit wrong || NR != 301 }' sizes.csv

  awk -F, -v roof=$roof -v use=$use -v tank=$tank '
    NR == 1 { level = full = 1000 * tank; print "time,litres"; next }
    {
      hour = (NR - 2) % 24
      level += int(1000 * $2 + 0.5) * roof
      level -= int(1000 * use * (hour + 1) / 24) - int(1000 * use * hour / 24)
      if (level < 0) {
        level = 0
        hours++
        if (run++ == 0) { spells++; start = $1 }
        if (run > longest) { longest = run; longest_start = start }
        if (!seen[substr($1, 1, 4)]++) years++
      } else {
        run = 0
      }
      if (level > full) level = full
      printf "%s,%d.%03d\n", $1, int(level / 1000), level % 1000
    }
    END { printf "%d,%d,%d,%d,%d,%s\n", tank, years, spells, hours, longest, longest_start > "row" }
  ' rain.csv > expected.csv

  "$PROGRAM" levels rain.csv --roof $roof --use $use --tank $tank > levels.csv
  cmp expected.csv levels.csv
  grep "^$tank," sizes.csv | diff row -
}

# This use doesn't divide evenly among a day's hours.
for size in 500 7500 30000 150000; do check 100 151 $size; done

# Here half of the showers are too light to meet an hour's use.
check 50 1000 1500
