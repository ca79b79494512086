# Reviews

## 2027-01-06, at 680d8a4 (after `--runoff`)

**No bug found.**

### What was tried
- **A separate model,** on 4,402 generated records, 97 of them large enough to be read in parts. It
  matched every line of `levels`, both kinds of `budget`, `size --csv` and the report (spacing
  aside). The records mixed runoff, seasons, use close to the catch, zero and the largest roofs,
  tanks and uses, starts on February 29, the years 1 and 9999, and the ways to spell a file.
- **Bad files:** a missing, repeated or 999 mm hour, at random and at every seam between a large
  file's parts. Each was refused, with the right line. Also 27 odd amounts, a file cut at each byte
  of its last line, the same file twice over, and `levels` piped into `size`.
- **Files in use:** links, pipes, a full disk, and a file replaced or shortened while being read.
  Each run gave the original file's answer, or exited with 1.
- **Options:** odd values of `--runoff`, `--tanks` and `--season`, and `weather`'s seeds and wettest
  months.
- **The ticket's promises:** 100 m² at 80% gives what 80 m² did before it. bench/load.sh gives the
  same outputs as it did then, in the same time.
- **The limits:** 7,999 years of the wettest weather (1.4 GB) take under 2 s in each command. The
  slowest run found was 14 s, for every size from 0 to 1,000,000 L, with the largest roof and use
  over 50 years.

### For the owner to decide
These look deliberate, but could mislead or puzzle someone. The figures are for the usual weather
with `--roof 100 --use 150`.

1. **"At worst" can make a drought look short.** Any hour whose use is met ends a spell. So 30,000 L
   is suggested with "at worst for 28 d 12 h on end", though in 2049 it's dry for 142 days in all,
   and in every month from April to December. Should the report give the worst year's total too?
2. **A second `--tanks` silently replaces the first,** though a second `--season` adds to it.
   `--tanks 30000 --tanks 60000` tries only 60,000 L, and suggests it for every goal, where 30,000 L
   meets three of them. Should they be joined, or refused? The last `--roof` or `--runoff` wins too.
3. **A file that ends between its last CR and LF is refused,** though it's read with one byte more
   or less. The message blames a good amount: "expected from 0 to 500 mm of rain". A test asks for
   this refusal. Should it be read as it stands, like a file cut inside its last amount?

### Gaps that the owner has already accepted
Each still behaves as README.md says. On the same weather, 59,000 L is the smallest tank that never
runs dry.
- A missing reading written as 99.9, at 2049-07-01T00:00, makes that 49,000 L.
- A file cut after 2040 makes it 30,000 L, and `--csv` shows no sign of the cut.
- `--tanks 150,500` tries 150 and 500 L, and not 150,500 L.
