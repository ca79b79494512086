// The sizes and ranges in `--tanks`.
import server/scenarios { CommandResult, run_command }
import ../main { with_tool }
import ../samples { file_from, file_of, sizes_header }

test "a range's end is tried even if no step lands on it" with scenarios {
  stdout = """
    Rain  2 mm in all, from 2020-01-01 to 2020-01-01
    Roof  100 m², which catches 1,000 L on an average day
    Use   4,800 L a day, from a tank that starts full

     Tank  Dry years  Spells  Longest        From  Dry hours
    100 L          1       2      3 h  2020-01-01          5  ################
    500 L          1       1      3 h  2020-01-01          3  ##########
    900 L          1       1      1 h  2020-01-01          1  ####
    950 L          0       0        -           -          0

    The smallest of these tanks that ran dry
      never  950 L

    Careful: you use more than the roof catches, so any tank runs dry in the end.
    A big one only lasts because it starts full. Add roof, or use less.
    Careful: under 20 years of rainfall can easily miss a bad drought.

    """
  input = file_of(["0", "0", "2.5", "0", "0", "0"])
  with_tool(() => {
    expect run_command("size - --roof 100 --use 4800 --tanks 100-950/400", input: input)
      == CommandResult { stdout }
  })
}

test "each of several ranges has its end tried, once and in order" with scenarios {
  stdout = sizes_header + """
    0,1,2,5,3,2020-01-01T00:00
    100,1,2,4,3,2020-01-01T00:00
    200,1,1,3,3,2020-01-01T00:00
    250,1,1,2,2,2020-01-01T01:00
    600,1,1,1,1,2020-01-01T02:00
    700,0,0,0,0,
    750,0,0,0,0,
    800,0,0,0,0,

    """
  input = file_from("2019-12-31T21:00", ["0", "0", "2.5", "0", "0", "0"])
  options = "--roof 100 --use 0 --season dec=2400 --season jan=4800"
  tanks = "0-250/100,250,700-750/500,600-800/100"
  with_tool(() => {
    expect run_command("size - {options} --tanks {tanks} --csv", input: input)
      == CommandResult { stdout }
  })
}

test "a comma that doesn't look like a thousands mark starts another size" with scenarios {
  stdout = sizes_header + """
    0,1,2,5,3,2020-01-01T03:00
    50,1,2,5,3,2020-01-01T03:00
    250,1,2,4,3,2020-01-01T03:00
    500,1,1,3,3,2020-01-01T03:00
    1000,0,0,0,0,

    """
  input = file_of(["0", "0", "2.5", "0", "0", "0"])
  with_tool(() => {
    expect run_command("size - --roof 100 --use 4800 --tanks 0,250,500,50,1000 --csv", input: input)
      == CommandResult { stdout }
  })
}

test "a size that's written with a comma ends with 2" with scenarios {
  tanks =
    each("10,000", "100,000", "22,500", "1000,22,500", "5000-30000/2,500", "10,000-30,000/5,000")
  stderr = "raintank: --tanks has what looks like a thousands mark: write each size with no comma "
    + "inside it, as in 22500, and for two sizes put the larger first, as in 500,22 (see --help)\n"
  with_tool(() => {
    expect run_command("size shower.csv --roof 100 --use 4800 --tanks {tanks} --csv")
      == CommandResult { exit_code: 2, stderr }
  })
}

test "--tanks=SIZES is explained too, but only where it's an option" with scenarios {
  with_tool(() => {
    expect run_command("size - --roof 1 --use 1 --tanks=10,000").stderr.contains("no comma")
    expect run_command("levels - --tanks=10,000").stderr.contains("unknown option")
  })
}

test "any other mistake in the sizes is told how they're written" with scenarios {
  stderr = "raintank: --tanks has to be litres up to 1000000, "
    + "such as 1000,2500 or 5000-30000/500 (see --help)\n"
  with_tool(() => {
    expect run_command("size shower.csv --roof 100 --use 4800 --tanks {each("5k", "1,", "9-1/1")}")
      == CommandResult { exit_code: 2, stderr }
  })
}
