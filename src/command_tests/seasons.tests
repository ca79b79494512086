// `--season`, in each command that takes it.
import server/scenarios { CommandResult, run_command }
import ../main { with_rain, with_tool }
import ../samples { file_from, file_of, sizes_header }

test "levels gives each hour its own month's use" with scenarios {
  stdout = """
    time,litres
    2020-05-31T22:00,45.834
    2020-05-31T23:00,41.667
    2020-06-01T00:00,31.250
    2020-06-01T01:00,30.834
    2020-06-01T02:00,20.417

    """
  input = file_from("2020-05-31T22:00", ["0", "0", "0", "0.1", "0"])
  with_tool(() => {
    expect run_command("levels - --roof 100 --use 100 --season jun-sep=250 --tank 50", input: input)
      == CommandResult { stdout }
  })
}

test "a spell runs on through a change of month" with scenarios {
  stdout = sizes_header + """
    0,1,2,6,5,2020-12-31T21:00
    250,1,1,3,3,2020-12-31T23:00
    500,1,1,1,1,2021-01-01T01:00
    1000,0,0,0,0,

    """
  input = file_from("2020-12-31T21:00", ["0", "0", "0", "0", "0", "4.5", "0"])
  options = "--roof 100 --use 24 --season nov-dec=2400 --season Jan-FEB=4800"
  with_tool(() => {
    expect run_command("size - {options} --tanks 0,250,500,1000 --csv", input: input)
      == CommandResult { stdout }
  })
}

test "a month with no use ends a spell" with scenarios {
  stdout = sizes_header + """
    0,1,2,7,4,2021-03-01T00:00
    200,1,2,5,4,2021-03-01T00:00
    300,1,1,4,4,2021-03-01T00:00
    700,0,0,0,0,

    """
  input = file_from("2021-01-31T21:00", List.filled(3 + 28 * 24 + 4, "0"[..]))
  options = "--roof 100 --use 0 --season mar-jan=2400"
  with_tool(() => {
    expect run_command("size - {options} --tanks 0,200,300,700 --csv", input: input)
      == CommandResult { stdout }
  })
}

test "a month that's covered twice, or a season that can't be read, ends with 2" with scenarios {
  command = each("size shower.csv", "levels shower.csv --tank 5", "budget shower.csv --tank 5")
  twice = "--season: a month is covered twice"
  unreadable = "--season has to be months and litres up to 1000000, such as jun-sep=250,dec=0"
  (season, message) = each(
    ("nov-feb=300 --season jan=300", twice),
    ("jan=1,JAN=1", twice),
    ("jun-sep=1,200", unreadable),
    ("jan=1 --season june=2", unreadable),
  )
  with_tool(() => {
    expect run_command("{command} --roof 100 --use 100 --season {season}")
      == CommandResult { exit_code: 2, stderr: "raintank: {message} (see --help)\n" }
  })
}

test "the report gives each month's use, and the average day's" with scenarios {
  stdout = """
    Rain  0 mm in all, from 2021-05-30 to 2021-06-01
    Roof  100 m², which catches 4 L on an average day
    Use   330 L on an average day, from a tank that starts full
          Jan   240  Feb   240  Mar   240  Apr   240  May   240  Jun 1,200  L a day
          Jul 1,200  Aug 1,200  Sep 1,200  Oct   240  Nov   240  Dec   240  L a day

     Tank  Dry years  Spells   Longest        From  Dry hours
      0 L          1       2  1 d  2 h  2021-05-30         52  ################
    250 L          1       2  1 d  2 h  2021-05-31         27  #########
    719 L          1       1       1 h  2021-06-01          1  #
    720 L          0       0         -           -          0
    No bigger tank ran dry either.

    The smallest of these tanks that ran dry
      never  720 L

    Careful: you use more than the roof catches, so any tank runs dry in the end.
    A big one only lasts because it starts full. Add roof, or use less.
    Careful: under 20 years of rainfall can easily miss a bad drought.

    """
  amounts = List.filled(26, "0"[..]) + ["0.1"] + List.filled(26, "0"[..])
  command = "size rain.csv --roof 100 --use 240 --season jun-sep=1200 --tanks 0,250,719,720,1000"
  with_rain(file_from("2021-05-30T00:00", amounts), () => {
    expect run_command(command) == CommandResult { stdout }
  })
}

// The hour catches the 41 ml that it uses, but a 24th of the day's litre is a little more.
test "only without seasons does a fraction of a millilitre get the warning" with scenarios {
  steady = """
    Rain  0 mm in all, from 2020-01-01 to 2020-01-01
    Roof  1 m², which catches 0 L on an average day
    Use   1 L a day, from a tank that starts full

    Tank  Dry years  Spells  Longest  From  Dry hours
     0 L          0       0        -     -          0

    The smallest of these tanks that ran dry
      never  0 L

    Careful: you use more than the roof catches, so any tank runs dry in the end.
    A big one only lasts because it starts full. Add roof, or use less.
    Careful: under 20 years of rainfall can easily miss a bad drought.

    """
  seasonal = """
    Rain  0 mm in all, from 2020-01-01 to 2020-01-01
    Roof  1 m², which catches 0 L on an average day
    Use   1 L on an average day, from a tank that starts full
          Jan 1  Feb 1  Mar 1  Apr 1  May 1  Jun 1  L a day
          Jul 1  Aug 1  Sep 1  Oct 1  Nov 1  Dec 1  L a day

    Tank  Dry years  Spells  Longest  From  Dry hours
     0 L          0       0        -     -          0

    The smallest of these tanks that ran dry
      never  0 L

    Careful: under 20 years of rainfall can easily miss a bad drought.

    """
  command = "size rain.csv --roof 1 --use 1 --tanks 0"
  with_rain(file_of(["0.041"]), () => {
    expect run_command(command) == CommandResult { stdout: steady }
    expect run_command("{command} --season jan=1") == CommandResult { stdout: seasonal }
  })
}
