#!/bin/sh
# Checks the built program's vector code on a typical run, against a simulation in awk that shares
# nothing with it.
set -eu

"$PROGRAM" weather > rain.csv

# Takes a roof, its runoff, a daily use and a tank, and perhaps a season and the 12 months' uses
# that it makes.
check() {
  roof=$1 runoff=$2 use=$3 tank=$4 uses=${6-}
  holding="--roof $roof --runoff $runoff --use $use ${5:+--season $5}"
  "$PROGRAM" size rain.csv $holding --csv > sizes.csv

  # There are 300 sizes, and none is dry for more hours than the one before it.
  awk -F, 'NR > 2 && $4 > previous { wrong = 1 } { previous = $4 } END { exit wrong || NR != 301 }' sizes.csv

  awk -F, -v roof=$roof -v runoff=$runoff -v use=$use -v tank=$tank -v uses="$uses" '
    function end_row() {
      printf "%s,%.3f,%.3f,%.3f,%.3f,%.3f,%d\n", from, caught / 1000, needed / 1000, short / 1000,
        spilled / 1000, level / 1000, hours - earlier_hours > "months"
      caught = needed = short = spilled = 0
      earlier_hours = hours
    }
    NR == 1 { level = full = 1000 * tank; split(uses, by_month, " "); print "time,litres"; next }
    substr($1, 9) == "01T00:00" {
      if (NR > 2) end_row()
      from = $1
      if (uses != "") use = by_month[substr($1, 6, 2) + 0]
    }
    {
      hour = (NR - 2) % 24
      hundredths += int(1000 * $2 + 0.5) * roof * runoff
      inflow = int(hundredths / 100)
      hundredths %= 100
      wanted = int(1000 * use * (hour + 1) / 24) - int(1000 * use * hour / 24)
      caught += inflow
      needed += wanted
      level += inflow - wanted
      if (level < 0) {
        short -= level
        level = 0
        hours++
        if (run++ == 0) { spells++; start = $1 }
        if (run > longest) { longest = run; longest_start = start }
        if (!seen[substr($1, 1, 4)]++) years++
      } else {
        run = 0
      }
      if (level > full) { spilled += level - full; level = full }
      printf "%s,%d.%03d\n", $1, int(level / 1000), level % 1000
    }
    END {
      end_row()
      printf "%d,%d,%d,%d,%d,%s\n", tank, years, spells, hours, longest, longest_start > "row"
    }
  ' rain.csv > expected.csv

  "$PROGRAM" levels rain.csv $holding --tank $tank > levels.csv
  cmp expected.csv levels.csv
  grep "^$tank," sizes.csv | diff row -
  "$PROGRAM" budget rain.csv $holding --tank $tank | tail -n +2 | diff months -
}

# This use doesn't divide evenly among a day's hours.
for size in 500 7500 30000 150000; do check 100 100 151 $size; done

# Here half of the showers are too light to meet an hour's use.
check 50 100 1000 1500

# Watering in the dry season.
check 100 100 100 20000 jun-sep=250 '100 100 100 100 100 250 250 250 250 100 100 100'
grep -q '^20000,39,' row

# Months with no use end spells, and the others carry them on.
check 50 100 151 1500 nov-feb=1001,jul=0,aug=7 '1001 1001 151 151 151 151 0 7 151 151 1001 1001'

# Losing a fifth of the rain takes this tank from 3 dry years to 8, just as a fifth less roof does.
check 100 80 150 30000
grep -q '^30000,8,' row
"$PROGRAM" size rain.csv --roof 80 --use 150 --csv | cmp sizes.csv -
"$PROGRAM" levels rain.csv --roof 80 --use 150 --tank 30000 | cmp levels.csv -
"$PROGRAM" budget rain.csv --roof 80 --use 150 --tank 30000 | tail -n +2 | diff months -

# A gauge that tips at 0.254 mm leaves fractions of a millilitre to carry.
"$PROGRAM" weather |
  awk -F, 'NR == 1 { print; next } { printf "%s,%.3f\n", $1, int($2 / 0.254 + 0.5) * 0.254 }' > rain.csv
check 7 83 7 1000 jun-sep=20 '7 7 7 7 7 20 20 20 20 7 7 7'
