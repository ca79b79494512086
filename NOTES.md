# Notes

## Open questions
- **What is a dry hour?** SPEC.md doesn't say. Here it's an hour whose use the tank and that hour's
  rain can't meet in full. A tank that ends an hour at exactly zero has met it, so it isn't dry yet.
- **Does each size need a scan of its own?** SPEC.md calls for a vector prefix scan that yields
  levels. `levels` scans every hour of its tank. `size` scans only its largest tank, and works out
  the smaller ones' dry hours from those levels, exactly.
- **Should a file's last line need a line ending?** It doesn't now, since many editors leave it off.
  So a file that's cut short inside its last amount, with 1 left of 12.5, is read as it stands.
  That changes only the last hour. A file that's cut between lines passes either way, as a shorter
  record: the report gives its last date, but `--csv` doesn't.

## Rules that must always hold
1. Every level is exactly what a plain hour-by-hour simulation gives.
2. With the same weather and use, and both starting full, a bigger tank never spends more hours dry
   than a smaller one.
3. Two steps composed into one do just what they would do in turn.
4. No water is invented or lost to rounding: a day's hours use exactly the daily amount, and a tank
   never holds less than nothing or more than its size.
5. The report counts every dry hour once, and a size that it suggests is the smallest of those tried
   that meets the goal.
6. A rainfall file with a missing, repeated or unreadable hour is refused, and never guessed at.
7. A file with more than 500 mm in any hour is refused, whatever its size and wherever that hour is.
8. Whatever `weather` prints can be read by `size` and `levels`.

## Other rules
- An hour's rain and use are netted before the level is clamped, so rain that would overflow a full
  tank still meets that hour's use.
- Any hour whose use is met ends a spell, so one drought with showers in it counts as several.
- Years begin on the anniversaries of the record's first hour. A spell that crosses one makes both
  years dry.
- "At most 1 year in N" allows the record's whole years divided by N, rounded down. A last,
  unfinished year counts if it's dry, but earns no allowance. With under N whole years, that goal
  isn't shown.
- Of two equally long spells, the earlier is reported as the longest.
- The report warns if the use is more than the roof catches on average, or the record has under 20
  whole years.
- A rainfall file may have blank lines, CR LF, a byte-order mark, and a space in place of the T.
- An amount of rain may have a sign, an exponent or extra zeros, as in +2, 25e-3 or 0.1000.
- Made-up weather starts in 2001, and its rain is in tenths of a millimetre. `--annual-rain` is for a
  year with no drought, so the whole record averages a little less.
- A command prints nothing until it has read the whole rainfall file, and names the first bad line.
- A bad command line exits with 2. Rainfall that can't be read, or output that can't be written,
  exits with 1. A closed pipe, as after `| head`, ends it quietly with 141.
