# Reviews

## 2027-01-06, at 680d8a4 (after `--runoff`)

**No bug found.**

### What was tried
- **A separate model,** on 4,402 generated records, 97 of them large enough to be read in parts. It
  matched every line of `levels`, both kinds of `budget`, `size --csv` and the report (spacing
  aside). The records mixed runoff, seasons, use close to the catch, zero and the largest roofs,
  tanks and uses, starts on February 29, the years 1 and 9999, and the ways to spell a file.
- **Bad files:** a missing, repeated or 999 mm hour, at random and at every seam between a large
  file's parts. Each was refused, with the right line. Also 27 odd amounts, a file cut at each byte
  of its last line, the same file twice over, and `levels` piped into `size`.
- **Files in use:** links, pipes, a full disk, and a file replaced or shortened while being read.
  Each run gave the original file's answer, or exited with 1.
- **Options:** odd values of `--runoff`, `--tanks` and `--season`, and `weather`'s seeds and wettest
  months.
- **The ticket's promises:** 100 m² at 80% gives what 80 m² did before it. bench/load.sh gives the
  same outputs as it did then, in the same time.
- **The limits:** 7,999 years of the wettest weather (1.4 GB) take under 2 s in each command. The
  slowest run found was 14 s, for every size from 0 to 1,000,000 L, with the largest roof and use
  over 50 years.

### For the owner to decide
These look deliberate, but could mislead or puzzle someone. The figures are for the usual weather
with `--roof 100 --use 150`.

1. **"At worst" can make a drought look short.** Any hour whose use is met ends a spell. So 30,000 L
   is suggested with "at worst for 28 d 12 h on end", though in 2049 it's dry for 142 days in all,
   and in every month from April to December. Should the report give the worst year's total too?
2. **A second `--tanks` silently replaces the first,** though a second `--season` adds to it.
   `--tanks 30000 --tanks 60000` tries only 60,000 L, and suggests it for every goal, where 30,000 L
   meets three of them. Should they be joined, or refused? The last `--roof` or `--runoff` wins too.
3. **A file that ends between its last CR and LF is refused,** though it's read with one byte more
   or less. The message blames a good amount: "expected from 0 to 500 mm of rain". A test asks for
   this refusal. Should it be read as it stands, like a file cut inside its last amount?

### Gaps that the owner has already accepted
Each still behaves as README.md says. On the same weather, 59,000 L is the smallest tank that never
runs dry.
- A missing reading written as 99.9, at 2049-07-01T00:00, makes that 49,000 L.
- A file cut after 2040 makes it 30,000 L, and `--csv` shows no sign of the cut.
- `--tanks 150,500` tries 150 and 500 L, and not 150,500 L.

## 2027-01-07, at 998eff7 (where the last review didn't look)

**No bug found.** No figure was wrong, and nothing panicked.

### What was tried
- **Damaged and mixed files:** 12,029 files, 48 of them large enough to be read in parts, against a
  separate parser and simulation. Their spelling changed from line to line, and most had a byte or
  two changed, added or lost at random. They included the years 0, 1900 and 2100. Every level, dry
  hour total and bad line's number matched, but for three files refused as in question 4 below.
- **Extreme amounts:** 100 MB of zeros, and values and exponents that would wrap at 32 or 64 bits.
- **The table's spacing and bars,** byte for byte, in 1,500 reports on 1 to 1,200 years.
- **The surroundings:** non-blocking pipes, input a byte at a time or from partway through a file,
  stopping and resuming, Ctrl-C, closed streams, one core, a small stack and few file descriptors.
- **The command line:** odd spellings of `--roof`, `--tanks=…`, `--`, missing values, and file names
  that aren't UTF-8, begin with a dash or hold control characters.
- **Rain chosen to be slow,** over 50 years: endless drizzle, rain every other hour, and showers that
  keep shrinking. 300 sizes always took under 0.1 s. The slowest run was 10 s, for 150,000 sizes
  with 500 mm every midnight and most of the tanks dry every day.
- **`weather`'s average** over 2,000 years, which is about 93% of `--annual-rain` from 50 to
  12,000 mm.
- **README.md's examples,** in a fresh clone. Each runs as shown.

### For the owner to decide
The last review's three questions are still open. These are new, with the likeliest harm first.
Unless they say otherwise, the figures are for the usual weather with `--roof 100 --use 150`.

1. **Part of a year skews "mm a year", and can hide a warning.** Take 4 mm at every midnight from
   November to April, which is 724 mm a year, with `--roof 100 --use 220`. For 12 or 24 months from
   2020-11-01, the report says 724 mm and warns that you use more than the roof catches. For 18
   months it says "968 mm a year" and 265 L a day, and drops that warning. It still warns that the
   record is short. Should these averages leave out an unfinished year?
2. **A range's last size isn't tried unless a step lands on it.** `--tanks 20000-60000/15000` stops
   at 50,000 L and answers "never: none", though 60,000 L never runs dry. Neither the help nor
   README.md says so. Should the end be tried too?
3. **A bad value isn't refused if its option comes again.** `--runoff 0.85 --runoff 80` and
   `--tanks 22,500 --tanks 30000` exit with 0, and use the last value. Refusing repeats, as in the
   last review's second question, would settle this too.
4. **An exponent can have at most three digits.** `1.2E+000` is read as 1.2 mm, but `1.2E+0000` is
   refused with "expected from 0 to 500 mm of rain". NOTES.md allows "an exponent or extra zeros",
   and gives no limit. Should it give one, or should these be read?
5. **Some exports are refused for a header that looks right.** UTF-16, lines that end in CR alone or
   CR CR LF, and a header in quotes all get "line 1: expected the header time,rain_mm". README.md
   doesn't promise to read them. Should the message say what's wrong?
