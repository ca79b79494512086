#!/bin/sh
# A large file is read in parts on real threads, and a pipe is read in order. They have to agree.
set -eu

"$PROGRAM" weather > good.csv

# Takes the exit code that both should have on rain.csv.
compare() {
  in_parts=0 in_order=0
  "$PROGRAM" size rain.csv --roof 100 --use 151 > in_parts 2>&1 || in_parts=$?
  cat rain.csv | "$PROGRAM" size - --roof 100 --use 151 > in_order 2>&1 || in_order=$?
  test "$in_parts $in_order" = "$1 $1"
  diff in_order in_parts
}

cp good.csv rain.csv
compare 0
mv in_parts report

# As a spreadsheet would save it.
awk '{ sub("T", " "); sub(",0$", ",0.0"); printf "%s\r\n", $0 }' good.csv > rain.csv
compare 0
diff report in_parts

# The same, cut between its last CR and LF.
head -c $(($(wc -c < rain.csv) - 1)) rain.csv > cut.csv
mv cut.csv rain.csv
compare 0
diff report in_parts

# Of two mistakes, the first is reported, whichever thread finishes first.
sed '200000d; 400000s/,/,x/' good.csv > rain.csv
compare 1
grep -q 'line 200000: expected the hour after' in_parts

# A missing reading's code is found deep in a file, for 2049-07-01T00:00.
sed '425114s/,.*/,999.9/' good.csv > rain.csv
compare 1
grep -q 'line 425114: expected from 0 to 500 mm' in_parts
