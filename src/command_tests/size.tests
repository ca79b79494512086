// What `size` prints: the report, and its CSV.
import server/scenarios { CommandResult, run_command }
import ../main { with_tool }
import ../samples { file_from, hour, sizes_header }

test "size prints a report" with scenarios {
  stdout = """
    Rain  3 mm in all, from 2020-02-29 to 2020-03-01
    Roof  50 m², which catches 976 L on an average day
    Use   240 L a day, from a tank that starts full

    Tank  Dry years  Spells  Longest        From  Dry hours
     5 L          1       1      2 h  2020-02-29          2  ################
    15 L          1       1      1 h  2020-02-29          1  ########
    20 L          0       0        -           -          0

    The smallest of these tanks that ran dry
      never  20 L

    Careful: under 20 years of rainfall can easily miss a bad drought.

    """
  with_tool(() => {
    expect run_command("size shower.csv --roof 50 --use 240 --tanks 5,15,20")
      == CommandResult { stdout }
  })
}

test "size --csv prints a line of CSV for each tank" with scenarios {
  stdout = sizes_header + """
    5,1,1,2,2,2020-02-29T22:00
    15,1,1,1,1,2020-02-29T23:00
    20,0,0,0,0,

    """
  with_tool(() => {
    expect run_command("size shower.csv --roof 50 --use 240 --tanks 20,5-15/10 --csv")
      == CommandResult { stdout }
  })
}

test "size counts years from the file's first hour" with scenarios {
  // The tank lasts 365 days, so its dry hours begin just before the anniversary, or just on it.
  (first, dry_years) = each(("2003-07-01T05:00", 2), ("2004-07-01T05:00", 1))
  (start, input) = (hour(first), file_from(first, List.filled(367 * 24, "0"[..])))
  with_tool(() => {
    stdout = run_command("size - --roof 1 --use 1 --tanks 365 --csv", input: input).stdout
    expect stdout.lines()[1] == "365,{dry_years},1,48,48,{start.plus(365 * 24) else start}"
  })
}

test "a suggestion gives all its dry hours, since one drought can be many spells" with scenarios {
  suggestions = """
    The smallest of these tanks that ran dry
      in at most 1 year in 2   20,000 L  (563 d  6 h in all, longest 82 d 22 h)
      in at most 1 year in 5   30,000 L  (246 d 22 h in all, longest 28 d 12 h)
      in at most 1 year in 10  30,000 L  (246 d 22 h in all, longest 28 d 12 h)
      in at most 1 year in 20  40,000 L  (126 d 17 h in all, longest 26 d  7 h)
      never                    60,000 L

    """
  with_tool(() => {
    input = run_command("weather").stdout
    printed = run_command("size - --roof 100 --use 150 --tanks 10000-80000/10000", input: input)
    expect printed.stdout.cut_text("either.\n\n").1 == suggestions
  })
}

test "an unfinished year is left out of the averages, but not the dates or table" with scenarios {
  with_tool(() => {
    input = run_command("weather").stdout.cut_text("2003-05-01T00:00").0
    steady = run_command("size - --roof 100 --use 230 --tanks 0", input: input).stdout
    expect steady.lines()[..2] == [
      "Rain  820 mm a year, from 2001-01-01 to 2003-04-30",
      "Roof  100 m², which catches 224 L on an average day",
    ]

    expect steady.contains("Careful: you use more than the roof catches")
    expect steady.contains("\n 0 L          3     310  26 d  8 h  2002-07-24     18,914  #")
    seasonal = run_command("size - --roof 100 --use 100 --season jun-sep=250", input: input).stdout
    expect seasonal.lines()[2] == "Use   150 L on an average day, from a tank that starts full"
  })
}
