# Notes

## Open questions
None.

## Rules that must always hold
1. With any seasons and runoff, every level and figure is exactly what a plain hour-by-hour
   simulation gives, so `size`, `levels` and `budget` agree about the same tank.
2. With the same weather and use, and both starting full, a bigger tank never spends more hours dry
   than a smaller one.
3. Two steps composed into one do just what they would do in turn.
4. No water is invented or lost to rounding: a day's hours use exactly its month's daily amount, the
   catch so far is never over its exact share of the rain or a whole millilitre under it, and a tank
   never holds less than nothing or more than its size.
5. The report counts every dry hour once, and a size that it suggests is the smallest of those tried
   that meets the goal.
6. A rainfall file with a missing, repeated or unreadable hour is refused, and never guessed at.
7. A file with more than 500 mm in any hour is refused, whatever its size and wherever that hour is.
8. Whatever `weather` prints can be read by `size`, `levels` and `budget`.
9. Every row of a budget balances to the millilitre: the level before it, plus `caught` and `short`,
   equals `needed` plus `spilled` plus its own `level`.
10. A roof and a runoff that come to whole square metres give just the levels, figures and budget of
    that area at 100%.
11. No value that's given on the command line is dropped in favour of another.
12. A record of a year or more has just the averages, and the warning about use, that its whole
    years alone would have.

## Other rules
- A tank that ends an hour at exactly zero has met that hour's use in full, so it isn't dry yet.
- A size needs no scan of its own, so long as its figures are the plain simulation's.
- An hour's rain and use are netted before the level is clamped, so rain that would overflow a full
  tank still meets that hour's use.
- With `--runoff`, an hour catches whole millilitres, and the fraction that's left over is carried
  to the next rain, even in another month or after a spill. So the catch from the record's first
  hour to any other is the exact share of that rain, rounded down once.
- The report's average day and its warning take the exact share of the rain in the hours that are
  averaged, and round only afterwards.
- Any hour whose use is met ends a spell, so one drought with showers in it counts as several.
- An hour with no use is never dry, so it ends a spell. Otherwise a spell runs on through a change
  of month.
- An hour belongs to the month of its time in the file. It uses just what it would if that month's
  figure were the `--use` of the whole record, so the odd millilitres are still spread from the
  record's first hour.
- A figure in `--season` is plain digits, and a part has no spaces. Its months may be in any mix of
  upper and lower case. `feb-jan` is the whole year.
- Years begin on the anniversaries of the record's first hour. A spell that crosses one makes both
  years dry.
- "At most 1 year in N" allows the record's whole years divided by N, rounded down. A last,
  unfinished year counts if it's dry, but earns no allowance. With under N whole years, that goal
  isn't shown.
- Of two equally long spells, the earlier is reported as the longest.
- The report warns if the use is more than the roof catches on average, or the record has under 20
  whole years. With `--season`, it compares the averaged hours' use and catch, to the millilitre.
- With `--season`, the use on the report's average day counts each month's figure by how many of the
  averaged hours are in it. Like the catch, it's rounded down to whole litres.
- A rainfall file may have blank lines, CR LF, a byte-order mark, and a space in place of the T.
- An amount of rain may have a sign, an exponent or extra zeros, as in +2, 25e-3 or 0.1000.
- The number before a comma in `--tanks` goes by its value, so 022,500 is refused like 22,500.
- Made-up weather starts in 2001, and its rain is in tenths of a millimetre. `--annual-rain` is for a
  year with no drought, so the whole record averages a little less.
- A command prints nothing until it has read the whole rainfall file, and names the first bad line.
- A bad command line exits with 2. Rainfall that can't be read, or output that can't be written,
  exits with 1. A closed pipe, as after `| head`, ends it quietly with 141.
