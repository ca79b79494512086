# Notes

## Open questions
- **What is a dry hour?** SPEC.md doesn't say. Here it's an hour whose use the tank and that hour's
  rain can't meet in full. A tank that ends an hour at exactly zero has met it, so it isn't dry yet.

## Rules that must always hold
1. Every level is exactly what a plain hour-by-hour simulation gives.
2. With the same weather and use, and both starting full, a bigger tank never spends more hours dry
   than a smaller one.
3. Two steps composed into one do just what they would do in turn.
4. No water is invented or lost to rounding: a day's hours use exactly the daily amount, and a tank
   never holds less than nothing or more than its size.
5. The report counts every dry hour once, and a size that it suggests is the smallest of those tried
   that meets the goal.
6. A rainfall file with a missing, repeated or unreadable hour is refused, and never guessed at.
