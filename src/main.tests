// These tests run the real main on a simulated machine.
import server/scenarios { CommandResult, run_command, start_command }
import ./samples { budget_header, file_from, file_of, hour, sizes_header }

const shower = """
  time,rain_mm
  2020-02-29T22:00,0
  2020-02-29T23:00,0
  2020-03-01T00:00,0.254
  2020-03-01T01:00,3
  """

pub fn with_tool(scene: fn()) {
  scenarios.run(main, autostart: false, files: [("shower.csv", shower)], scene)
}

test "size prints a report" with scenarios {
  stdout = """
    Rain  3 mm in all, from 2020-02-29 to 2020-03-01
    Roof  50 m², which catches 976 L on an average day
    Use   240 L a day, from a tank that starts full

    Tank  Dry years  Spells  Longest        From  Dry hours
     5 L          1       1      2 h  2020-02-29          2  ################
    15 L          1       1      1 h  2020-02-29          1  ########
    20 L          0       0        -           -          0

    The smallest of these tanks that ran dry
      never  20 L

    Careful: under 20 years of rainfall can easily miss a bad drought.

    """
  with_tool(() => {
    expect run_command("size shower.csv --roof 50 --use 240 --tanks 5,15,20")
      == CommandResult { stdout }
  })
}

test "size --csv prints a line of CSV for each tank" with scenarios {
  stdout = sizes_header + """
    5,1,1,2,2,2020-02-29T22:00
    15,1,1,1,1,2020-02-29T23:00
    20,0,0,0,0,

    """
  with_tool(() => {
    expect run_command("size shower.csv --roof 50 --use 240 --tanks 20,5-15/10 --csv")
      == CommandResult { stdout }
  })
}

test "size counts years from the file's first hour" with scenarios {
  // The tank lasts 365 days, so its dry hours begin just before the anniversary, or just on it.
  (first, dry_years) = each(("2003-07-01T05:00", 2), ("2004-07-01T05:00", 1))
  (start, input) = (hour(first), file_from(first, List.filled(367 * 24, "0"[..])))
  with_tool(() => {
    stdout = run_command("size - --roof 1 --use 1 --tanks 365 --csv", input: input).stdout
    expect stdout.lines()[1] == "365,{dry_years},1,48,48,{start.plus(365 * 24) else start}"
  })
}

test "levels prints each hour's level, from a file or standard input" with scenarios {
  stdout = """
    time,litres
    2020-02-29T22:00,5.000
    2020-02-29T23:00,0.000
    2020-03-01T00:00,2.700
    2020-03-01T01:00,15.000

    """
  options = "--roof 50 --use 240 --tank 15"
  with_tool(() => {
    expect run_command("levels shower.csv {options}") == CommandResult { stdout }
    from_spreadsheet = "\u{feff}" + shower.replace("\n", "\r\n")
    expect run_command("levels - {options}", input: from_spreadsheet) == CommandResult { stdout }
  })
}

test "levels gives each hour its own month's use" with scenarios {
  stdout = """
    time,litres
    2020-05-31T22:00,45.834
    2020-05-31T23:00,41.667
    2020-06-01T00:00,31.250
    2020-06-01T01:00,30.834
    2020-06-01T02:00,20.417

    """
  input = file_from("2020-05-31T22:00", ["0", "0", "0", "0.1", "0"])
  with_tool(() => {
    expect run_command("levels - --roof 100 --use 100 --season jun-sep=250 --tank 50", input: input)
      == CommandResult { stdout }
  })
}

test "a spell runs on through a change of month" with scenarios {
  stdout = sizes_header + """
    0,1,2,6,5,2020-12-31T21:00
    250,1,1,3,3,2020-12-31T23:00
    500,1,1,1,1,2021-01-01T01:00
    1000,0,0,0,0,

    """
  input = file_from("2020-12-31T21:00", ["0", "0", "0", "0", "0", "4.5", "0"])
  options = "--roof 100 --use 24 --season nov-dec=2400 --season Jan-FEB=4800"
  with_tool(() => {
    expect run_command("size - {options} --tanks 0,250,500,1000 --csv", input: input)
      == CommandResult { stdout }
  })
}

test "a month with no use ends a spell" with scenarios {
  stdout = sizes_header + """
    0,1,2,7,4,2021-03-01T00:00
    200,1,2,5,4,2021-03-01T00:00
    300,1,1,4,4,2021-03-01T00:00
    700,0,0,0,0,

    """
  input = file_from("2021-01-31T21:00", List.filled(3 + 28 * 24 + 4, "0"[..]))
  options = "--roof 100 --use 0 --season mar-jan=2400"
  with_tool(() => {
    expect run_command("size - {options} --tanks 0,200,300,700 --csv", input: input)
      == CommandResult { stdout }
  })
}

test "budget prints a row for each month, or for each year" with scenarios {
  months = budget_header
    + "2020-12-31T21:00,500.000,300.000,0.000,400.000,300.000,0\n"
    + "2021-01-01T00:00,1050.000,800.000,250.000,300.000,500.000,2\n"
  years = budget_header + "2020-12-31T21:00,1550.000,1100.000,250.000,700.000,500.000,2\n"
  input = file_from("2020-12-31T21:00", ["5", "0", "0", "0", "0.5", "0", "10"])
  command = "budget - --roof 100 --use 2400 --season jan=4800 --tank 500"
  with_tool(() => {
    expect run_command(command, input: input) == CommandResult { stdout: months }
    expect run_command("{command} --yearly", input: input) == CommandResult { stdout: years }
  })
}

test "budget counts all the rain on the largest roof, and refuses a larger one" with scenarios {
  stdout = budget_header
    + "2020-02-29T22:00,1000000000.000,83333.333,0.000,999916666.667,50000.000,0\n"
    + "2020-03-01T00:00,0.000,83333.333,33333.333,0.000,0.000,1\n"
  stderr = "raintank: --roof: has to be from 0 to 1,000,000 for a budget (see --help)\n"
  input = file_from("2020-02-29T22:00", ["500", "500", "0", "0"])
  options = "--use 1000000 --tank 50000"
  with_tool(() => {
    expect run_command("budget - --roof 1000000 {options}", input: input)
      == CommandResult { stdout }
    expect run_command("budget - --roof 1000001 {options}", input: input)
      == CommandResult { exit_code: 2, stderr }
    expect run_command("levels - --roof 1000001 {options}", input: input).exit_code == 0
  })
}

test "a month that's covered twice, or a season that can't be read, ends with 2" with scenarios {
  command = each("size shower.csv", "levels shower.csv --tank 5", "budget shower.csv --tank 5")
  twice = "--season: a month is covered twice"
  unreadable = "--season has to be months and litres up to 1000000, such as jun-sep=250,dec=0"
  (season, message) = each(
    ("nov-feb=300 --season jan=300", twice),
    ("jan=1,JAN=1", twice),
    ("jun-sep=1,200", unreadable),
    ("jan=1 --season june=2", unreadable),
  )
  with_tool(() => {
    expect run_command("{command} --roof 100 --use 100 --season {season}")
      == CommandResult { exit_code: 2, stderr: "raintank: {message} (see --help)\n" }
  })
}

test "levels takes a share that isn't whole square metres" with scenarios {
  stdout = """
    time,litres
    2020-01-01T00:00,199.000
    2020-01-01T01:00,198.000
    2020-01-01T02:00,198.800
    2020-01-01T03:00,197.800
    2020-01-01T04:00,200.000

    """
  input = file_of(["0", "0", "0.4", "0", "2"])
  with_tool(() => {
    expect run_command("levels - --roof 6 --runoff 75 --use 24 --tank 200", input: input)
      == CommandResult { stdout }
  })
}

test "size counts only the rain that reaches the tank" with scenarios {
  stdout = sizes_header + """
    0,1,2,5,3,2020-01-01T03:00
    400,1,1,3,3,2020-01-01T03:00
    950,1,1,1,1,2020-01-01T05:00
    1000,0,0,0,0,

    """
  input = file_of(["0", "0", "2.5", "0", "0", "0"])
  command = "size - --roof 100 --runoff 80 --use 4800 --tanks 0,400,950,1000 --csv"
  with_tool(() => {
    expect run_command(command, input: input) == CommandResult { stdout }
  })
}

test "a budget counts the lost rain as neither caught nor spilled" with scenarios {
  stdout = budget_header
    + "2020-12-31T21:00,425.000,300.000,0.000,325.000,300.000,0\n"
    + "2021-01-01T00:00,892.500,800.000,257.500,150.000,500.000,2\n"
  input = file_from("2020-12-31T21:00", ["5", "0", "0", "0", "0.5", "0", "10"])
  command = "budget - --roof 100 --runoff 85 --use 2400 --season jan=4800 --tank 500"
  with_tool(() => {
    expect run_command(command, input: input) == CommandResult { stdout }
  })
}

test "the report names a runoff below 100, and warns by what it catches" with scenarios {
  too_little = """
    Careful: you use more than the roof catches, so any tank runs dry in the end.
    A big one only lasts because it starts full. Add roof, or use less.

    """
  (runoff, roof, warning) = each(
    (80, "100 m² at 80% runoff, which catches 800 L", too_little),
    (100, "100 m², which catches 1,000 L", ""),
  )
  stdout = """
    Rain  2 mm in all, from 2020-01-01 to 2020-01-01
    Roof  {roof} on an average day
    Use   960 L a day, from a tank that starts full

     Tank  Dry years  Spells  Longest        From  Dry hours
    100 L          1       1      1 h  2020-01-01          1  ################
    200 L          0       0        -           -          0

    The smallest of these tanks that ran dry
      never  200 L

    {warning}Careful: under 20 years of rainfall can easily miss a bad drought.

    """
  input = file_of(["0", "0", "2.5", "0", "0", "0"])
  command = "size - --roof 100 --runoff {runoff} --use 960 --tanks 100,200"
  with_tool(() => {
    expect run_command(command, input: input) == CommandResult { stdout }
  })
}

test "a runoff that isn't a whole number from 1 to 100 ends with 2" with scenarios {
  command = each("size shower.csv", "levels shower.csv --tank 5", "budget shower.csv --tank 5000")
  runoff = each("0", "101", "-1", "0.85", "85%", "85.0", "99999999999999999999", "")
  with_tool(() => {
    refusal = run_command("{command} --roof 100 --use 150 --runoff {runoff}")
    expect (refusal.exit_code, refusal.stdout) == (2, "")
    expect refusal.stderr.contains("--runoff")
  })
}

test "the limits on the roof and the rain are the same at any runoff" with scenarios {
  options = "--runoff {each(1, 50, 99)} --use 150"
  (command, largest) = each(
    ("size", 4_294_967_295),
    ("levels --tank 5000", 4_294_967_295),
    ("budget --tank 5000", 1_000_000),
  )
  (heaviest, coded) = (file_of(["0", "500", "500"]), file_of(["0", "999.9", "0"]))
  with_tool(() => {
    expect run_command("{command} - --roof {largest} {options}", input: heaviest).exit_code == 0
    expect run_command("{command} - --roof {largest + 1} {options}", input: heaviest).exit_code == 2
    refusal = run_command("{command} - --roof 100 {options}", input: coded)
    expect (refusal.exit_code, refusal.stdout) == (1, "")
    expect refusal.stderr.contains("line 3: expected from 0 to 500 mm")
  })
}

test "a suggestion gives all its dry hours, since one drought can be many spells" with scenarios {
  suggestions = """
    The smallest of these tanks that ran dry
      in at most 1 year in 2   20,000 L  (563 d  6 h in all, longest 82 d 22 h)
      in at most 1 year in 5   30,000 L  (246 d 22 h in all, longest 28 d 12 h)
      in at most 1 year in 10  30,000 L  (246 d 22 h in all, longest 28 d 12 h)
      in at most 1 year in 20  40,000 L  (126 d 17 h in all, longest 26 d  7 h)
      never                    60,000 L

    """
  with_tool(() => {
    input = run_command("weather").stdout
    printed = run_command("size - --roof 100 --use 150 --tanks 10000-80000/10000", input: input)
    expect printed.stdout.cut_text("either.\n\n").1 == suggestions
  })
}

test "an unfinished year is left out of the averages, but not the dates or table" with scenarios {
  with_tool(() => {
    input = run_command("weather").stdout.cut_text("2003-05-01T00:00").0
    steady = run_command("size - --roof 100 --use 230 --tanks 0", input: input).stdout
    expect steady.lines()[..2] == [
      "Rain  820 mm a year, from 2001-01-01 to 2003-04-30",
      "Roof  100 m², which catches 224 L on an average day",
    ]

    expect steady.contains("Careful: you use more than the roof catches")
    expect steady.contains("\n 0 L          3     310  26 d  8 h  2002-07-24     18,914  #")
    seasonal = run_command("size - --roof 100 --use 100 --season jun-sep=250", input: input).stdout
    expect seasonal.lines()[2] == "Use   150 L on an average day, from a tank that starts full"
  })
}

test "weather prints a file that the other commands read" with scenarios {
  with_tool(() => {
    made_up = run_command("weather --years 1 --annual-rain 0").stdout
    expect made_up.starts_with("time,rain_mm\n2001-01-01T00:00,0\n")
    levels = run_command("levels - --roof 50 --use 1 --tank 400", input: made_up).stdout
    expect levels.ends_with("\n2001-12-31T23:00,35.000\n")
  })
}

test "rainfall that can't be read ends with 1" with scenarios {
  options = "--roof 50 --use 240 --tank 15"
  with_tool(() => {
    expect run_command("levels x {options}")
      == CommandResult { exit_code: 1, stderr: "raintank: \"x\": no such file or folder\n" }
    stderr = "raintank: bad rainfall file: line 1: expected the header time,rain_mm\n"
    expect run_command("levels - {options}", input: "rain")
      == CommandResult { exit_code: 1, stderr }
  })
}

test "nothing is printed for a file whose last line is bad" with scenarios {
  command = each("size - --csv", "size -", "levels - --tank 15", "budget - --tank 15")
  with_tool(() => {
    input = run_command("weather --years 1").stdout + "2002-01-01T01:00,0\n"
    stderr = "raintank: bad rainfall file: line 8762: "
      + "expected the hour after 2001-12-31T23:00, but found 2002-01-01T01:00\n"
    expect run_command("{command} --roof 50 --use 240", input: input)
      == CommandResult { exit_code: 1, stderr }
  })
}

test "a file may end between CR and LF, but a CR alone ends no other line" with scenarios {
  command = "levels - --roof 100 --use 4800 --tank 1000"
  stdout = "time,litres\n2020-01-01T00:00,800.000\n2020-01-01T01:00,720.000\n"
  input = "time,rain_mm\r\n2020-01-01T00:00,0\r\n2020-01-01T01:00,1.2\r"
  with_tool(() => {
    expect run_command(command, input: input) == CommandResult { stdout }
    refusal = run_command(command, input: input.replace(",0\r\n", ",0\r"))
    expect (refusal.exit_code, refusal.stdout) == (1, "")
    expect refusal.stderr.contains("line 2")
  })
}

test "a missing reading's code, or any hour over 500 mm, ends with 1" with scenarios {
  command = each("size rain.csv", "levels - --tank 3000", "budget - --tank 3000")
  input = file_of(["0", "500", each("999.9", "999", "500.001", "6e2"), "0"])
  stderr = "raintank: bad rainfall file: line 4: "
    + "expected from 0 to 500 mm of rain, with at most three decimal places\n"
  scenarios.run(main, autostart: false, files: [("rain.csv", input)], () => {
    expect run_command("{command} --roof 100 --use 150", input: input)
      == CommandResult { exit_code: 1, stderr }
  })
}

test "500 mm counts as rain, and so does 99.9" with scenarios {
  stdout = """
    time,litres
    2020-01-01T00:00,2000.000
    2020-01-01T01:00,1500.000
    2020-01-01T02:00,599.900
    2020-01-01T03:00,99.900

    """
  input = file_of(["0", "500", "99.9", "5e2"])
  with_tool(() => {
    expect run_command("levels - --roof 1 --use 24000 --tank 3000", input: input)
      == CommandResult { stdout }
  })
}

test "a number that's missing or out of range ends with 2" with scenarios {
  options = each(
    "--roof 50 --use 240",
    "--roof -1 --use 240 --tank 15",
    "--roof 50 --use 2.5 --tank 15",
    "--roof 50 --use 240 --tank 1000001",
  )
  with_tool(() => {
    expect run_command("{each("levels", "budget")} shower.csv {options}").exit_code == 2
  })
}

test "a second value never replaces the first" with scenarios {
  (command, name) = each(
    ("size shower.csv --roof 100 --use 100 --use 50", "--use"),
    ("size shower.csv --tanks 30000 --roof 100 --use 150 --tanks=60000", "--tanks"),
    ("budget shower.csv --roof 100 --runoff 0.85 --runoff 80 --use 150 --tank 5000", "--runoff"),
    ("weather --seed 2 --years 1 --seed 2", "--seed"),
  )
  with_tool(() => {
    expect run_command(command)
      == CommandResult { exit_code: 2, stderr: "raintank: {name} was given twice (see --help)\n" }
  })
}

// The options are taken from the help, so that this covers any that are added.
test "every option with a value, except --season, is refused if it's given twice" with scenarios {
  command = each("size shower.csv", "levels shower.csv", "budget shower.csv", "weather")
  with_tool(() => {
    names = options_with_values(run_command("{command} --help").stdout)
    once = names.filter(name => name != "--season").map(name => "{name} 1")
    expect once.size >= 4 and run_command("{command} {once.join(" ")}").exit_code == 0
    for option in once {
      stderr = "raintank: {option.cut(' ').0} was given twice (see --help)\n"
      for again in [option, option.replace(" 1", "=2")] {
        expect run_command("{command} {once.join(" ")} {again}")
          == CommandResult { exit_code: 2, stderr }
      }
    }
  })
}

// The help lists such an option as in "--roof M2  the area", and a flag as in "--csv  print".
fn options_with_values(help: Str) -> List<Text> {
  var names = List<Text>()
  for line in help.lines() {
    (name, some(_)) = line.trim().cut_text("  ").0.cut(' ') else continue
    if name.starts_with("--") { names.push(name) }
  }

  names
}

test "a size that's written with a comma ends with 2" with scenarios {
  tanks =
    each("10,000", "100,000", "22,500", "1000,22,500", "5000-30000/2,500", "10,000-30,000/5,000")
  stderr = "raintank: --tanks has what looks like a thousands mark: write each size with no comma "
    + "inside it, as in 22500, and for two sizes put the larger first, as in 500,22 (see --help)\n"
  with_tool(() => {
    expect run_command("size shower.csv --roof 100 --use 4800 --tanks {tanks} --csv")
      == CommandResult { exit_code: 2, stderr }
  })
}

test "no other option takes a number with a comma" with scenarios {
  command = each(
    "size shower.csv --roof 1,000 --use 240",
    "size shower.csv --roof 50 --use 1,000",
    "levels shower.csv --roof 50 --use 240 --tank 10,000",
    "budget shower.csv --roof 50 --use 240 --tank 10,000",
    "weather --years 1,000",
    "weather --annual-rain 1,200",
  )
  with_tool(() => { expect run_command(command).exit_code == 2 })
}

test "a comma that doesn't look like a thousands mark starts another size" with scenarios {
  stdout = sizes_header + """
    0,1,2,5,3,2020-01-01T03:00
    50,1,2,5,3,2020-01-01T03:00
    250,1,2,4,3,2020-01-01T03:00
    500,1,1,3,3,2020-01-01T03:00
    1000,0,0,0,0,

    """
  input = file_of(["0", "0", "2.5", "0", "0", "0"])
  with_tool(() => {
    expect run_command("size - --roof 100 --use 4800 --tanks 0,250,500,50,1000 --csv", input: input)
      == CommandResult { stdout }
  })
}

test "a range's end is tried even if no step lands on it" with scenarios {
  stdout = """
    Rain  2 mm in all, from 2020-01-01 to 2020-01-01
    Roof  100 m², which catches 1,000 L on an average day
    Use   4,800 L a day, from a tank that starts full

     Tank  Dry years  Spells  Longest        From  Dry hours
    100 L          1       2      3 h  2020-01-01          5  ################
    500 L          1       1      3 h  2020-01-01          3  ##########
    900 L          1       1      1 h  2020-01-01          1  ####
    950 L          0       0        -           -          0

    The smallest of these tanks that ran dry
      never  950 L

    Careful: you use more than the roof catches, so any tank runs dry in the end.
    A big one only lasts because it starts full. Add roof, or use less.
    Careful: under 20 years of rainfall can easily miss a bad drought.

    """
  input = file_of(["0", "0", "2.5", "0", "0", "0"])
  with_tool(() => {
    expect run_command("size - --roof 100 --use 4800 --tanks 100-950/400", input: input)
      == CommandResult { stdout }
  })
}

test "each of several ranges has its end tried, once and in order" with scenarios {
  stdout = sizes_header + """
    0,1,2,5,3,2020-01-01T00:00
    100,1,2,4,3,2020-01-01T00:00
    200,1,1,3,3,2020-01-01T00:00
    250,1,1,2,2,2020-01-01T01:00
    600,1,1,1,1,2020-01-01T02:00
    700,0,0,0,0,
    750,0,0,0,0,
    800,0,0,0,0,

    """
  input = file_from("2019-12-31T21:00", ["0", "0", "2.5", "0", "0", "0"])
  options = "--roof 100 --use 0 --season dec=2400 --season jan=4800"
  tanks = "0-250/100,250,700-750/500,600-800/100"
  with_tool(() => {
    expect run_command("size - {options} --tanks {tanks} --csv", input: input)
      == CommandResult { stdout }
  })
}

test "--tanks=SIZES is explained too, but only where it's an option" with scenarios {
  with_tool(() => {
    expect run_command("size - --roof 1 --use 1 --tanks=10,000").stderr.contains("no comma")
    expect run_command("levels - --tanks=10,000").stderr.contains("unknown option")
  })
}

test "any other mistake in the sizes is told how they're written" with scenarios {
  stderr = "raintank: --tanks has to be litres up to 1000000, "
    + "such as 1000,2500 or 5000-30000/500 (see --help)\n"
  with_tool(() => {
    expect run_command("size shower.csv --roof 100 --use 4800 --tanks {each("5k", "1,", "9-1/1")}")
      == CommandResult { exit_code: 2, stderr }
  })
}

test "a reader that goes away ends the tool with 141" with scenarios {
  with_tool(() => {
    process = start_command("levels shower.csv --roof 50 --use 240 --tank 15")
    process.close_output()
    expect process.wait_for_exit(1m) == 141
  })
}
