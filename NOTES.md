# Notes

## Open questions
None.

## Rules that must always hold
1. With any seasons and runoff, every level and figure is exactly what a plain hour-by-hour
   simulation gives, so `size`, `levels` and `budget` agree about the same tank.
2. With the same weather and use, and both starting full, a bigger tank never spends more hours dry
   than a smaller one.
3. Two steps composed into one do just what they would do in turn.
4. No water is invented or lost. A day's hours use exactly its month's daily amount, and the catch
   so far is never over its exact share of the rain or a whole millilitre under it. A tank never
   holds less than nothing or more than its size. Every row of a budget balances to the millilitre:
   the level before it, plus `caught` and `short`, equals `needed` plus `spilled` plus its `level`.
5. The report counts every dry hour once, and a size that it suggests is the smallest of those tried
   that meets the goal.
6. A rainfall file is refused, and never guessed at, if any hour is missing, repeated or unreadable,
   or has more than 500 mm, whatever the file's size and wherever that hour is.
7. Whatever `weather` prints can be read by `size`, `levels` and `budget`.
8. No value that's given on the command line is dropped in favour of another.
9. A record of a year or more has just the averages, and the warning about use, that its whole years
   alone would have.

## Other rules
- An hour belongs to the month of its time in the file. It uses just what it would if that month's
  figure were the `--use` of the whole record, so the odd millilitres are spread from the record's
  first hour.
- The report's average day takes the exact share of the rain in the hours that are averaged, and
  counts each month's use by how many of those hours are in it. Both are then rounded down to whole
  litres.
- Without `--season`, the warning about use compares an average day's catch with `--use`. With it,
  the warning compares all that the averaged hours catch and use, in whole millilitres. So on a
  record that isn't whole days, a shortfall of under a millilitre may get it only without seasons.
- A figure in `--season` is plain digits, and a part has no spaces. `feb-jan` is the whole year.
- The number before a comma in `--tanks` goes by its value, so 022,500 is refused like 22,500.
- Made-up weather starts in 2001, and its rain is in tenths of a millimetre. `--annual-rain` is for
  a year with no drought, so the whole record averages a little less.
- A bad command line exits with 2. Rainfall that can't be read, or output that can't be written,
  exits with 1. A closed pipe, as after `| head`, ends it quietly with 141.
