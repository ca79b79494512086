// These tests run the real main on a simulated machine.
import server/scenarios { CommandResult, run_command, start_command }
import ./samples { budget_header, file_from, file_of, hour, sizes_header }

pub const shower = """
  time,rain_mm
  2020-02-29T22:00,0
  2020-02-29T23:00,0
  2020-03-01T00:00,0.254
  2020-03-01T01:00,3
  """

pub fn with_tool(scene: fn()) {
  scenarios.run(main, autostart: false, files: [("shower.csv", shower)], scene)
}

test "weather prints a file that the other commands read" with scenarios {
  with_tool(() => {
    made_up = run_command("weather --years 1 --annual-rain 0").stdout
    expect made_up.starts_with("time,rain_mm\n2001-01-01T00:00,0\n")
    levels = run_command("levels - --roof 50 --use 1 --tank 400", input: made_up).stdout
    expect levels.ends_with("\n2001-12-31T23:00,35.000\n")
  })
}

test "rainfall that can't be read ends with 1" with scenarios {
  options = "--roof 50 --use 240 --tank 15"
  with_tool(() => {
    expect run_command("levels x {options}")
      == CommandResult { exit_code: 1, stderr: "raintank: \"x\": no such file or folder\n" }
    stderr = "raintank: bad rainfall file: line 1: expected the header time,rain_mm\n"
    expect run_command("levels - {options}", input: "rain")
      == CommandResult { exit_code: 1, stderr }
  })
}

test "nothing is printed for a file whose last line is bad" with scenarios {
  command = each("size - --csv", "size -", "levels - --tank 15", "budget - --tank 15")
  with_tool(() => {
    input = run_command("weather --years 1").stdout + "2002-01-01T01:00,0\n"
    stderr = "raintank: bad rainfall file: line 8762: "
      + "expected the hour after 2001-12-31T23:00, but found 2002-01-01T01:00\n"
    expect run_command("{command} --roof 50 --use 240", input: input)
      == CommandResult { exit_code: 1, stderr }
  })
}

test "a file may end between CR and LF, but a CR alone ends no other line" with scenarios {
  command = "levels - --roof 100 --use 4800 --tank 1000"
  stdout = "time,litres\n2020-01-01T00:00,800.000\n2020-01-01T01:00,720.000\n"
  input = "time,rain_mm\r\n2020-01-01T00:00,0\r\n2020-01-01T01:00,1.2\r"
  with_tool(() => {
    expect run_command(command, input: input) == CommandResult { stdout }
    refusal = run_command(command, input: input.replace(",0\r\n", ",0\r"))
    expect (refusal.exit_code, refusal.stdout) == (1, "")
    expect refusal.stderr.contains("line 2")
  })
}

test "a missing reading's code, or any hour over 500 mm, ends with 1" with scenarios {
  command = each("size rain.csv", "levels - --tank 3000", "budget - --tank 3000")
  input = file_of(["0", "500", each("999.9", "999", "500.001", "6e2"), "0"])
  stderr = "raintank: bad rainfall file: line 4: "
    + "expected from 0 to 500 mm of rain, with at most three decimal places\n"
  scenarios.run(main, autostart: false, files: [("rain.csv", input)], () => {
    expect run_command("{command} --roof 100 --use 150", input: input)
      == CommandResult { exit_code: 1, stderr }
  })
}

test "500 mm counts as rain, and so does 99.9" with scenarios {
  stdout = """
    time,litres
    2020-01-01T00:00,2000.000
    2020-01-01T01:00,1500.000
    2020-01-01T02:00,599.900
    2020-01-01T03:00,99.900

    """
  input = file_of(["0", "500", "99.9", "5e2"])
  with_tool(() => {
    expect run_command("levels - --roof 1 --use 24000 --tank 3000", input: input)
      == CommandResult { stdout }
  })
}

test "a number that's missing or out of range ends with 2" with scenarios {
  options = each(
    "--roof 50 --use 240",
    "--roof -1 --use 240 --tank 15",
    "--roof 50 --use 2.5 --tank 15",
    "--roof 50 --use 240 --tank 1000001",
  )
  with_tool(() => {
    expect run_command("{each("levels", "budget")} shower.csv {options}").exit_code == 2
  })
}

test "a second value never replaces the first" with scenarios {
  (command, name) = each(
    ("size shower.csv --roof 100 --use 100 --use 50", "--use"),
    ("size shower.csv --tanks 30000 --roof 100 --use 150 --tanks=60000", "--tanks"),
    ("budget shower.csv --roof 100 --runoff 0.85 --runoff 80 --use 150 --tank 5000", "--runoff"),
    ("weather --seed 2 --years 1 --seed 2", "--seed"),
  )
  with_tool(() => {
    expect run_command(command)
      == CommandResult { exit_code: 2, stderr: "raintank: {name} was given twice (see --help)\n" }
  })
}

// The options are taken from the help, so that this covers any that are added.
test "every option with a value, except --season, is refused if it's given twice" with scenarios {
  command = each("size shower.csv", "levels shower.csv", "budget shower.csv", "weather")
  with_tool(() => {
    names = options_with_values(run_command("{command} --help").stdout)
    once = names.filter(name => name != "--season").map(name => "{name} 1")
    expect once.size >= 4 and run_command("{command} {once.join(" ")}").exit_code == 0
    for option in once {
      stderr = "raintank: {option.cut(' ').0} was given twice (see --help)\n"
      for again in [option, option.replace(" 1", "=2")] {
        expect run_command("{command} {once.join(" ")} {again}")
          == CommandResult { exit_code: 2, stderr }
      }
    }
  })
}

// The help lists such an option as in "--roof M2  the area", and a flag as in "--csv  print".
fn options_with_values(help: Str) -> List<Text> {
  var names = List<Text>()
  for line in help.lines() {
    (name, some(_)) = line.trim().cut_text("  ").0.cut(' ') else continue
    if name.starts_with("--") { names.push(name) }
  }

  names
}

test "a size that's written with a comma ends with 2" with scenarios {
  tanks =
    each("10,000", "100,000", "22,500", "1000,22,500", "5000-30000/2,500", "10,000-30,000/5,000")
  stderr = "raintank: --tanks has what looks like a thousands mark: write each size with no comma "
    + "inside it, as in 22500, and for two sizes put the larger first, as in 500,22 (see --help)\n"
  with_tool(() => {
    expect run_command("size shower.csv --roof 100 --use 4800 --tanks {tanks} --csv")
      == CommandResult { exit_code: 2, stderr }
  })
}

test "no other option takes a number with a comma" with scenarios {
  command = each(
    "size shower.csv --roof 1,000 --use 240",
    "size shower.csv --roof 50 --use 1,000",
    "levels shower.csv --roof 50 --use 240 --tank 10,000",
    "budget shower.csv --roof 50 --use 240 --tank 10,000",
    "weather --years 1,000",
    "weather --annual-rain 1,200",
  )
  with_tool(() => { expect run_command(command).exit_code == 2 })
}

test "a comma that doesn't look like a thousands mark starts another size" with scenarios {
  stdout = sizes_header + """
    0,1,2,5,3,2020-01-01T03:00
    50,1,2,5,3,2020-01-01T03:00
    250,1,2,4,3,2020-01-01T03:00
    500,1,1,3,3,2020-01-01T03:00
    1000,0,0,0,0,

    """
  input = file_of(["0", "0", "2.5", "0", "0", "0"])
  with_tool(() => {
    expect run_command("size - --roof 100 --use 4800 --tanks 0,250,500,50,1000 --csv", input: input)
      == CommandResult { stdout }
  })
}

test "a range's end is tried even if no step lands on it" with scenarios {
  stdout = """
    Rain  2 mm in all, from 2020-01-01 to 2020-01-01
    Roof  100 m², which catches 1,000 L on an average day
    Use   4,800 L a day, from a tank that starts full

     Tank  Dry years  Spells  Longest        From  Dry hours
    100 L          1       2      3 h  2020-01-01          5  ################
    500 L          1       1      3 h  2020-01-01          3  ##########
    900 L          1       1      1 h  2020-01-01          1  ####
    950 L          0       0        -           -          0

    The smallest of these tanks that ran dry
      never  950 L

    Careful: you use more than the roof catches, so any tank runs dry in the end.
    A big one only lasts because it starts full. Add roof, or use less.
    Careful: under 20 years of rainfall can easily miss a bad drought.

    """
  input = file_of(["0", "0", "2.5", "0", "0", "0"])
  with_tool(() => {
    expect run_command("size - --roof 100 --use 4800 --tanks 100-950/400", input: input)
      == CommandResult { stdout }
  })
}

test "each of several ranges has its end tried, once and in order" with scenarios {
  stdout = sizes_header + """
    0,1,2,5,3,2020-01-01T00:00
    100,1,2,4,3,2020-01-01T00:00
    200,1,1,3,3,2020-01-01T00:00
    250,1,1,2,2,2020-01-01T01:00
    600,1,1,1,1,2020-01-01T02:00
    700,0,0,0,0,
    750,0,0,0,0,
    800,0,0,0,0,

    """
  input = file_from("2019-12-31T21:00", ["0", "0", "2.5", "0", "0", "0"])
  options = "--roof 100 --use 0 --season dec=2400 --season jan=4800"
  tanks = "0-250/100,250,700-750/500,600-800/100"
  with_tool(() => {
    expect run_command("size - {options} --tanks {tanks} --csv", input: input)
      == CommandResult { stdout }
  })
}

test "--tanks=SIZES is explained too, but only where it's an option" with scenarios {
  with_tool(() => {
    expect run_command("size - --roof 1 --use 1 --tanks=10,000").stderr.contains("no comma")
    expect run_command("levels - --tanks=10,000").stderr.contains("unknown option")
  })
}

test "any other mistake in the sizes is told how they're written" with scenarios {
  stderr = "raintank: --tanks has to be litres up to 1000000, "
    + "such as 1000,2500 or 5000-30000/500 (see --help)\n"
  with_tool(() => {
    expect run_command("size shower.csv --roof 100 --use 4800 --tanks {each("5k", "1,", "9-1/1")}")
      == CommandResult { exit_code: 2, stderr }
  })
}

test "a reader that goes away ends the tool with 141" with scenarios {
  with_tool(() => {
    process = start_command("levels shower.csv --roof 50 --use 240 --tank 15")
    process.close_output()
    expect process.wait_for_exit(1m) == 141
  })
}
