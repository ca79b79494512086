# raintank

How big a rainwater tank is big enough? Give `raintank` your roof area, your daily water use and
some decades of hourly rainfall, and it tells you how often each size would have run dry, and for
how long.

    stet build -o tmp/raintank
    tmp/raintank weather > tmp/rain.csv
    tmp/raintank size tmp/rain.csv --roof 100 --use 150 --tanks 10000-80000/10000

```text
Rain  748 mm a year, from 2001-01-01 to 2050-12-31
Roof  100 m², which catches 204 L on an average day
Use   150 L a day, from a tank that starts full

    Tank  Dry years  Spells    Longest        From  Dry hours
10,000 L         37     300  82 d 22 h  2041-05-08     48,818  ################
20,000 L         12      87  82 d 22 h  2041-05-08     13,518  #####
30,000 L          3      43  28 d 12 h  2041-07-01      5,926  ##
40,000 L          2      26  26 d  7 h  2050-08-01      3,041  #
50,000 L          2      17  26 d  7 h  2050-08-01      1,435  #
60,000 L          0       0          -           -          0
No bigger tank ran dry either.

The smallest of these tanks that ran dry
  in at most 1 year in 2   20,000 L  (at worst for 82 d 22 h on end)
  in at most 1 year in 5   30,000 L  (at worst for 28 d 12 h on end)
  in at most 1 year in 10  30,000 L  (at worst for 28 d 12 h on end)
  in at most 1 year in 20  40,000 L  (at worst for 26 d  7 h on end)
  never                    60,000 L
```

- An hour is **dry** if the tank and that hour's rain can't meet its use. A **spell** is a run of
  dry hours, and a **dry year** has at least one dry hour.
- `--roof` is in square metres, and all of its rain reaches the tank. If you expect to lose a tenth,
  give a tenth less area. `--use` is in litres a day, and is spread evenly over the hours.
- `--tanks` takes litres, as in `1000,2500,5000-30000/500`. Without it, 300 sizes from 500 to
  150,000 litres are tried. Tanks and daily use go up to a million litres.
- Write each size with no comma inside it. `--tanks` is refused if a comma looks like a thousands
  mark: the number after it has exactly three digits, and either they begin with 0, as in `100,000`,
  or the number before it is from 1 to 99, as in `22,500`. That goes for a range's ends and step
  too. So for tanks of 50 and 500 L, put the larger first: `500,50`. Any other comma starts another
  size, so `150,500` is still two.
- `--csv` prints every size's figures in place of the report.

To follow one tank's level, hour by hour, on a drier climate's weather:

    tmp/raintank weather --annual-rain 500 --wettest-month 7 --years 10 --seed 2 > tmp/dry.csv
    tmp/raintank levels tmp/dry.csv --roof 100 --use 150 --tank 20000 > tmp/levels.csv

## Rainfall files

`weather` makes up 50 years of storms, with a wet and a dry season, and a drought of 3 to 18 months
about every eight years. **Use your own district's records before you buy a tank.** They need a line
for every hour, in order, with no clock changes, and from 0 to 500 mm with at most three decimal
places. So a file that marks a missing reading with 999 or 999.9 is refused. A code of 500 or less,
such as 99.9, can't be told from a real downpour. Replace it first, or it counts as rain and makes a
tank look better than it is. A file name of `-` reads standard input.

    time,rain_mm
    2001-01-01T00:00,0
    2001-01-01T01:00,1.2

The last line needs no ending. A file that's cut short, between lines or inside its last amount, is
read as it stands. To check that you have the whole record, look at the last date in the report's
first line, which `--csv` doesn't print.

## How it works

Water is counted in whole millilitres. An hour adds a number to the level and clamps it, and two
such steps compose into one (src/step.stet). src/scan.stet runs a prefix scan over the steps in a
vector's 16 lanes, which yields 16 levels at a time.

- `levels` scans every hour.
- `size` scans only the largest tank, with the hours between two showers as one step
  (src/draws.stet). Which smaller tanks are dry follows from how far that one's level has fallen
  since its peak, so one sweep measures them all (src/sweep.stet).
- A file is read by comparing it, in vector code, with the text of a month that has no rain
  (src/month_page.stet). The parts of a large one are read on all cores (src/reading.stet).

On a four-core Xeon, with 50 years of weather, `size` takes about 2 ms for 300 sizes and 5 ms for
15,000. `levels` and `weather` take about 5 ms, plus the time to store their output. Each needs
about 3 MB. bench/load.sh runs 428 such commands in about a second:

    PROGRAM=tmp/raintank bench/load.sh tmp/load

## What's proved, and what's tested

The right answers are defined by a plain hour-by-hour simulation (src/plain.stet), by what each
figure means (src/figures.stet) and by the rules for a file (src/file_rules.stet). The longer proofs
are in src/proofs/, and `stet doc FILE --code` prints a file without its proof lines.

Proved, for every input:
- **Levels.** Given a record's showers, the vector scan gives the plain simulation's level for every
  hour, once and in order, from block to block. It stays between empty and full.
- **Steps.** Two steps composed into one give the same level as the two in turn, and nothing in them
  overflows.
- **Figures.** Given a record's showers, in any pieces, the sweep that `size` uses gives every tank
  the plain simulation's dry hours, spells, longest spell and dry years. The tank is dry all through
  its longest spell, and no spell is longer, or as long and earlier. Years begin on the record's
  anniversaries, and a tank with no dry year has no dry hour.
- **Bigger tanks.** In those figures, a bigger tank never has more dry hours, dry years or spells
  than a smaller one, and its longest spell is no longer.
- **Water.** For both commands, each hour's change is its rain times the roof less its use, or
  enough to fill any tank if that's less. A day's 24 hours use exactly the daily amount, and each is
  within a millilitre of an even share.
- **Advice.** Each goal that the record is long enough to judge gets the smallest of the tanks tried
  that meets it, whenever one does. "At most 1 year in N" is met just when N times the dry years is
  no more than the record's whole years. The number of rows that's chosen for the table takes in
  every tank that ran dry.
- **Files.** Given a file's bytes, in any pieces or parts, the parser accepts it just when its lines
  that aren't blank are the header and then one or more readable hours, each straight after the
  last. Each hour's rain is then what its line says. Otherwise it gives the first bad line's number,
  or says that there are no hours. That holds whether a line is parsed in full, matched with the
  rainless month, or read in a part.
- **Too much rain.** No line of a file that the parser accepts is read as more than 500 mm. An
  amount in plain digits, with up to four before the point and three after it, is readable just when
  it's 500 mm or less, and then has the value that it spells.

Checked as the program runs:
- Except for steps, the proofs say that an answer is right, and not that there is one. An index out
  of range or a number that overflows would stop the program. That it never does is only tested, on
  generated and extreme inputs.
- The sweep's showers have to arrive in order, or the program stops.

Only tested:
- **The way in:** reading the options, refusing a thousands mark in `--tanks`, listing the sizes
  that it names, and handing the parser a file's bytes and parts in order (src/reading.stet).
- **The joins between the proved parts.** Each is proved for what it's given. It's only tested that
  the scan and the sweep get your options and the parser's showers, first hour and length, and that
  the advice gets the sweep's figures and the record's whole years.
- **The way out:** that every level, row and suggestion is printed, the text of the report, the CSV
  files and the error messages, and the report's overview and warnings.
- Which amounts of rain are readable, and their values, if they aren't in such plain digits. That
  includes refusing 6e2. The file's rules share that function with the parser.
- The made-up weather, and that `size` and `levels` can read it.

The tests compare what `levels` and `size --csv` print with a separate model on generated weather,
and every level and figure of 50 years, for five tanks, with a simulation in awk. Files are read
good and damaged, in order and in parts.
