# raintank

`raintank` helps a smallholder decide how big a rainwater tank to buy. Give it your roof area, your
daily water use and some decades of hourly rainfall, and it tells you how often each size of tank
would have run dry, and for how long. It can also vary your use by month, and say how much water
you'd have had to buy in, and when.

## A first run

Run these from the project's top folder. They build the program, make up 50 years of weather, and
compare tanks from 10,000 to 80,000 litres, in steps of 10,000. The roof is 100 square metres, and
the use is 150 litres a day.

    stet build -o tmp/raintank
    tmp/raintank weather > tmp/rain.csv
    tmp/raintank size tmp/rain.csv --roof 100 --use 150 --tanks 10000-80000/10000

```text
Rain  748 mm a year, from 2001-01-01 to 2050-12-31
Roof  100 m², which catches 204 L on an average day
Use   150 L a day, from a tank that starts full

    Tank  Dry years  Spells    Longest        From  Dry hours
10,000 L         37     300  82 d 22 h  2041-05-08     48,818  ################
20,000 L         12      87  82 d 22 h  2041-05-08     13,518  #####
30,000 L          3      43  28 d 12 h  2041-07-01      5,926  ##
40,000 L          2      26  26 d  7 h  2050-08-01      3,041  #
50,000 L          2      17  26 d  7 h  2050-08-01      1,435  #
60,000 L          0       0          -           -          0
No bigger tank ran dry either.

The smallest of these tanks that ran dry
  in at most 1 year in 2   20,000 L  (563 d  6 h in all, longest 82 d 22 h)
  in at most 1 year in 5   30,000 L  (246 d 22 h in all, longest 28 d 12 h)
  in at most 1 year in 10  30,000 L  (246 d 22 h in all, longest 28 d 12 h)
  in at most 1 year in 20  40,000 L  (126 d 17 h in all, longest 26 d  7 h)
  never                    60,000 L
```

## Reading the report

The first three lines give the rainfall, what your roof catches of it, and what you use. If you use
more than the roof catches, any tank runs dry in the end, and the report warns you. It also warns
you if the record has under 20 whole years, since that can easily miss a bad drought.

The table has a row for each size, up to the first that never ran dry. Every tank starts full.

- An hour is **dry** if the tank and that hour's rain can't meet its use. **Dry hours** counts them
  over the whole record, and the bar compares them from tank to tank.
- A **dry year** is one that has at least one dry hour.
- A **spell** is an unbroken run of dry hours. **Longest** is how long the worst one lasted, in days
  and hours, and **From** is the day that it began.

## Picking a tank

1. **Use your own district's rainfall,** in the form that [Rainfall files](#rainfall-files) gives.
   The made-up weather is only for trying the program out.
2. Decide how often you could put up with running dry, and find that line at the end of the report.
   It gives the smallest of the tanks tried that did so well. Above, 30,000 L will do if you can buy
   water in 1 year in 10, but it takes 60,000 L never to run dry.
3. Look at that line's brackets, which give the tank's dry time over the whole record, and its
   longest spell. **One drought can be many spells,** since a shower that meets one hour's use ends
   a spell. [`budget --yearly`](#the-water-to-buy-in) shows the worst year: 30,000 L above is dry
   for 142 days of 2049 alone.
4. Try the sizes that you can really buy. `--tanks` takes litres and ranges with steps, as in
   `1000,2500,5000-30000/500`. Without it, 300 sizes from 500 to 150,000 litres are tried. Add
   `--csv` to get every size's figures in place of the report.

The answer will be closer to the truth if you also give your runoff and your seasons.

## Runoff

No roof delivers all its rain. `--runoff` takes the percentage that reaches the tank, as suppliers
quote it, in `size`, `levels` and `budget`. It's a whole number from 1 to 100 with no % sign, and
100 if it's left out. At 80, the 30,000 L above runs dry in 8 years instead of 3:

    tmp/raintank size tmp/rain.csv --roof 100 --runoff 80 --use 150 --tanks 30000 | head -n 6

```text
Rain  748 mm a year, from 2001-01-01 to 2050-12-31
Roof  100 m² at 80% runoff, which catches 163 L on an average day
Use   150 L a day, from a tank that starts full

    Tank  Dry years  Spells    Longest        From  Dry hours
30,000 L          8      92  77 d  7 h  2041-05-14     12,826  ################
```

## Seasons

You may well water most when it rains least. `--season` gives some months a daily use of their own,
in `size`, `levels` and `budget`, and `--use` covers the rest. This is nearly as much water as
above, but 20,000 L now runs dry in 39 years instead of 12:

    tmp/raintank size tmp/rain.csv --roof 100 --use 100 --season jun-sep=250 \
      --tanks 20000-70000/10000

```text
Rain  748 mm a year, from 2001-01-01 to 2050-12-31
Roof  100 m², which catches 204 L on an average day
Use   150 L on an average day, from a tank that starts full
      Jan 100  Feb 100  Mar 100  Apr 100  May 100  Jun 250  L a day
      Jul 250  Aug 250  Sep 250  Oct 100  Nov 100  Dec 100  L a day

    Tank  Dry years  Spells    Longest        From  Dry hours
20,000 L         39     199  38 d 19 h  2041-06-21     31,769  ################
30,000 L          8      50  35 d 17 h  2041-06-24      9,274  #####
40,000 L          3      20  34 d  2 h  2050-08-02      3,731  ##
50,000 L          2      12  34 d  2 h  2050-08-02      2,168  ##
60,000 L          1       3  30 d 14 h  2050-08-05        797  #
70,000 L          0       0          -           -          0

The smallest of these tanks that ran dry
  in at most 1 year in 2   30,000 L  (386 d 10 h in all, longest 35 d 17 h)
  in at most 1 year in 5   30,000 L  (386 d 10 h in all, longest 35 d 17 h)
  in at most 1 year in 10  40,000 L  (155 d 11 h in all, longest 34 d  2 h)
  in at most 1 year in 20  50,000 L  (90 d  8 h in all, longest 34 d  2 h)
  never                    70,000 L
```

## The water to buy in

`budget` follows one tank from full, and prints a row of CSV for each calendar month:

    tmp/raintank budget tmp/rain.csv --roof 100 --use 100 --season jun-sep=250 --tank 20000 | head

```text
from,caught,needed,short,spilled,level,dry_hours
2001-01-01T00:00,15720.000,3100.000,0.000,13061.667,19558.333,0
2001-02-01T00:00,13240.000,2800.000,0.000,10223.333,19775.000,0
2001-03-01T00:00,23970.000,3100.000,0.000,20649.167,19995.833,0
2001-04-01T00:00,10940.000,3000.000,0.000,8721.667,19214.166,0
2001-05-01T00:00,3560.000,3100.000,0.000,1049.166,18625.000,0
2001-06-01T00:00,1600.000,7500.000,0.000,0.000,12725.000,0
2001-07-01T00:00,1320.000,7750.000,0.000,0.000,6295.000,0
2001-08-01T00:00,1660.000,7750.000,127.500,0.000,332.500,13
2001-09-01T00:00,1990.000,7500.000,5179.583,0.000,2.083,499
```

- `from` is the row's first hour. A part of a month gets a row for the hours that it has.
- `caught` is all the rain that reached the tank, even what it had no room for, and `needed` is the
  use, met or not.
- `short` is the use that wasn't met, which is **the water to buy in**. A dry hour is short by only
  what the tank and that hour's rain couldn't cover. `dry_hours` counts those hours.
- `spilled` is what overflowed after each hour's use was met, and `level` is the level after the
  row's last hour. All five amounts are exact litres.
- `--yearly` prints a row for each of the record's years instead.

## One tank, hour by hour

`levels` prints one tank's level after every hour, as CSV. This follows one through ten years of a
drier climate's weather:

    tmp/raintank weather --annual-rain 500 --wettest-month 7 --years 10 --seed 2 > tmp/dry.csv
    tmp/raintank levels tmp/dry.csv --roof 100 --use 150 --tank 20000 > tmp/levels.csv

`weather` makes up storms, with a wet and a dry season, and a drought of 3 to 18 months about every
eight years.

## Rainfall files

A file has this header, and then a line for every hour, in order, with no clock changes. Each amount
is from 0 to 500 mm, with at most three decimal places. A file name of `-` reads standard input.

    time,rain_mm
    2001-01-01T00:00,0
    2001-01-01T01:00,1.2

A file that breaks a rule is refused, with the number of its first bad line, and nothing else is
printed.

- **A file has to be UTF-8, with no quotes, and with LF or CR LF endings.** If a header that looks
  right is refused, check how your spreadsheet saved it.
- A file may have blank lines, a byte-order mark, and a space in place of the T. Its last line needs
  no ending, and a file that ends in a CR is read as if an LF followed.
- An amount may have a sign, an exponent or extra zeros, as in `+2`, `25e-3` or `0.1000`. **An
  exponent has at most three digits,** so `1.2E+0000` is refused.
- A file that marks a missing reading with 999 or 999.9 is refused. **A code of 500 or less, such as
  99.9, can't be told from a real downpour.** Replace it first, or it counts as rain and makes a
  tank look better than it is.
- A file that's cut short, between lines or inside its last amount, is read as it stands. To check
  that you have the whole record, look at the last date in the report's first line, which `--csv`
  doesn't print.

## The finer rules

### Years and averages
- Years begin on the anniversaries of the record's first hour, in the report and in a budget.
- If the record has a whole year, its last, unfinished year is left out of the averages. Those are
  "mm a year", the catch and the use on an average day, and the warning that you use more than the
  roof catches. The report's dates, table and suggestions cover every hour.
- A record of under a year gives its rain "in all", and its average day and that warning go by all
  of its hours.
- **"mm a year" is for a year of 365.25 days,** so on a short record it can differ slightly from the
  mean of the yearly totals.
- "At most 1 year in N" allows one dry year for each N whole years of the record. A last, unfinished
  year counts if it's dry, but earns no allowance. With under N whole years, that line isn't shown.

### Water and spells
- A day's use is spread evenly over its hours. An hour's rain meets that hour's use before any of it
  overflows, and a tank that meets the use with its last drop isn't dry yet.
- What the roof catches is the `--runoff` share of its rain, in the report, its warning and a
  budget. The rest isn't counted as spilled. The report's first line gives the rain that fell.
- An hour catches whole millilitres. Any fraction is carried to the next rain, even in another month
  or after a spill, so none is lost.
- An hour with no use is never dry, so it ends a spell. Otherwise a spell runs on through a change
  of month, and one that crosses into a new year makes both years dry.
- Of two equally long spells, the earlier is reported as the longest.

### Options
- Tanks and daily use go up to a million litres. For `budget`, the roof can be at most 1,000,000 m².
- In `--tanks`, a range's end is always tried, even if no step lands on it. Each size is tried once,
  smallest first.
- Write each size with no comma inside it. `--tanks` is refused if a comma looks like a thousands
  mark: the number after it has exactly three digits, and either they begin with 0, as in `100,000`,
  or the number before it is from 1 to 99, as in `22,500`. That goes for a range's ends and step
  too. So for tanks of 50 and 500 L, put the larger first: `500,50`. Any other comma starts another
  size, so `150,500` is still two.
- Each part of `--season jun-sep=250,dec=0` is whole litres a day, from 0 to 1,000,000 with no comma
  inside, for one month or a range. Giving `--season` twice is like joining the two with a comma.
- Months are jan to dec, in any mix of upper and lower case. A range includes both ends, and may
  cross the new year, as in `nov-feb`. A month that's covered twice is refused, even with the same
  figure.
- In every command, an option that takes a value is refused if it's given twice, even with the same
  value. Only `--season` may be repeated. A second `--csv` or `--yearly` changes nothing.

## What's proved, and what's tested

The compiler proves that the levels, the table's figures and the budgets are exactly what a plain
hour-by-hour simulation gives, and that a bigger tank is never dry for longer than a smaller one. A
proof covers any rainfall, roof, runoff, tanks and daily use for each month, where a test tries only
some. But each proof is about one part of the program. Getting your input to that part, and printing
its answer, are only tested, and so are the report's averages and warnings.

### Proved
- **Levels.** `levels` finds the plain simulation's level for every hour, once and in order. The
  level stays between empty and full.
- **Steps.** Two steps composed into one give the same level as the two in turn, and nothing in them
  overflows.
- **Figures.** `size` gives every tank the plain simulation's dry hours, spells, longest spell and
  dry years. The tank is dry all through its longest spell, and no spell is longer, or as long and
  earlier. Years begin on the record's anniversaries, and a tank with no dry year has no dry hour.
- **Bigger tanks.** In those figures, a bigger tank never has more dry hours, dry years or spells
  than a smaller one, and its longest spell is no longer.
- **Water.** In `size`, `levels` and `budget`, each hour adds its catch and takes its use, and then
  the level is kept between empty and full. An hour's use goes by its own month's daily amount, and
  is within a millilitre of a 24th of it. Any 24 hours in a row with the same daily amount use
  exactly that much.
- **Runoff.** From the record's start to any hour, the catch is the exact share of the roof's rain,
  rounded down to a millilitre. An hour with no rain catches nothing. If the roof and the share come
  to whole square metres, the tank gets just what that area gives at 100%, hour by hour. So 100 m²
  at 80% is the same as 80 m².
- **Budgets.** There's a row for each calendar month, or each of the record's years, in order, and
  every hour is in just one. Its amounts, dry hours and level are the plain simulation's, so it
  agrees with `size` and `levels`. Every row balances to the millilitre. A row is short just when it
  has a dry hour, and never by more than was needed.
- **Sizes.** The list of sizes to try has every single size, both ends of every range and the steps
  between them, and no others. Each comes once, smallest first.
- **Advice.** Each goal that the record is long enough to judge gets the smallest of the tanks tried
  that meets it, whenever one does. "At most 1 year in N" is met just when N times the dry years is
  no more than the record's whole years. The rows chosen for the report's table include every tank
  that ran dry.
- **Files.** Blank lines aside, a file is accepted just when it has the header and then one or more
  readable hours, each straight after the last. Each hour's rain is then what its line says. Any
  other file is refused, with its first bad line's number or because it has no hours. That holds for
  a large file that's read in parts too. A file is read the same with or without its last LF.
- **The rain behind the averages.** A file's hours and rain are totalled over just its whole years,
  or over all of it if it's under a year. Working out the averages and the warning from those totals
  is only tested.
- **Too much rain.** No hour is ever read as more than 500 mm. An amount in plain digits, with up to
  four before the point and three after it, is read exactly if it's 500 mm or less, and is refused
  if it's more.

### Checked as the program runs
An index out of range, a number that overflows, or hours that reach `size`'s sweep out of order
would stop the program. Except for steps, it's only tested that this never happens, on generated and
extreme inputs.

### Only tested
- **The way in.** Tests check that options are read and bad ones refused, that `--season` gives each
  month its daily amount, that `--tanks` gives its sizes and ranges, and that all of a file's bytes
  are fetched in order.
- **The joins between the proved parts.** Tests check that the levels, figures and budgets are
  worked out from your options and your file's hours, and the advice from those figures and the
  record's whole years.
- **The way out.** Tests check that every level, row and suggestion is printed, with the right
  numbers and dates, and they check the wording of the report and the error messages.
- **The report's overview and warnings** are only tested, including the catch and the use on an
  average day.
- **Amounts of rain that aren't in plain digits** are only tested, such as reading 25e-3 and
  refusing 6e2.
- **The made-up weather** is only tested, and so is that the other commands can read it.

The tests compare what `levels`, `size --csv` and `budget` print with separate models on generated
weather, runoff and seasons. They compare every level, figure and month of 50 years with a
simulation in awk, for nine tanks, three with seasons and two with a runoff below 100. Files are
read good and damaged, in order and in parts.

## How it works

Water is counted in whole millilitres. An hour adds a number to the level and clamps it, and two
such steps compose into one (src/step.stet). src/scan.stet runs a prefix scan over the steps in a
vector's 16 lanes, which yields 16 levels at a time.

- `levels` scans every hour.
- `size` scans only the largest tank, with the hours between two showers as one step, which seasons
  cut at each month's end (src/draws.stet). Which smaller tanks are dry follows from how far that
  one's level has fallen since its peak, so one sweep measures them all (src/sweep.stet).
- `budget` needs what each clamp cuts off, so it takes the hours one at a time (src/budget.stet).
- A file is parsed (src/parsing.stet) mostly by comparing it, in vector code, with the text of a
  month that has no rain (src/month_page.stet). The parts of a large one are read on all cores
  (src/reading.stet).
- The report's wording is in src/report.stet, its arithmetic in src/averages.stet and its table in
  src/size_table.stet.

The right answers are defined by a plain hour-by-hour simulation (src/plain.stet), by what each
figure means (src/figures.stet and src/budget_rules.stet) and by the rules for a file
(src/file_rules.stet). The longer proofs are in src/proofs/, and `stet doc FILE --code` prints a
file without its proof lines.

The program never runs the code in src/slow/, which is there to check it against the plain way of
finding the same answers. The tests of whole commands are in src/command_tests/, with a file for
each subject, and the helpers that tests share are in src/samples.tests. These run every check:

    stet prove --thorough
    stet test --thorough --scripts

On a four-core Xeon, with 50 years of weather, `size` takes about 2 ms for 300 sizes and 5 ms for
15,000, and seasons add about a tenth. `levels` and `weather` take about 5 ms, plus the time to
store their output, and `budget` a little longer. Each needs about 3 MB. bench/load.sh runs 428 such
commands in about a second:

    PROGRAM=tmp/raintank bench/load.sh tmp/load
