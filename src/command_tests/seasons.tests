// `--season`, in each command that takes it.
import server/scenarios { CommandResult, run_command }
import ../main { with_tool }
import ../samples { file_from, sizes_header }

test "levels gives each hour its own month's use" with scenarios {
  stdout = """
    time,litres
    2020-05-31T22:00,45.834
    2020-05-31T23:00,41.667
    2020-06-01T00:00,31.250
    2020-06-01T01:00,30.834
    2020-06-01T02:00,20.417

    """
  input = file_from("2020-05-31T22:00", ["0", "0", "0", "0.1", "0"])
  with_tool(() => {
    expect run_command("levels - --roof 100 --use 100 --season jun-sep=250 --tank 50", input: input)
      == CommandResult { stdout }
  })
}

test "a spell runs on through a change of month" with scenarios {
  stdout = sizes_header + """
    0,1,2,6,5,2020-12-31T21:00
    250,1,1,3,3,2020-12-31T23:00
    500,1,1,1,1,2021-01-01T01:00
    1000,0,0,0,0,

    """
  input = file_from("2020-12-31T21:00", ["0", "0", "0", "0", "0", "4.5", "0"])
  options = "--roof 100 --use 24 --season nov-dec=2400 --season Jan-FEB=4800"
  with_tool(() => {
    expect run_command("size - {options} --tanks 0,250,500,1000 --csv", input: input)
      == CommandResult { stdout }
  })
}

test "a month with no use ends a spell" with scenarios {
  stdout = sizes_header + """
    0,1,2,7,4,2021-03-01T00:00
    200,1,2,5,4,2021-03-01T00:00
    300,1,1,4,4,2021-03-01T00:00
    700,0,0,0,0,

    """
  input = file_from("2021-01-31T21:00", List.filled(3 + 28 * 24 + 4, "0"[..]))
  options = "--roof 100 --use 0 --season mar-jan=2400"
  with_tool(() => {
    expect run_command("size - {options} --tanks 0,200,300,700 --csv", input: input)
      == CommandResult { stdout }
  })
}

test "a month that's covered twice, or a season that can't be read, ends with 2" with scenarios {
  command = each("size shower.csv", "levels shower.csv --tank 5", "budget shower.csv --tank 5")
  twice = "--season: a month is covered twice"
  unreadable = "--season has to be months and litres up to 1000000, such as jun-sep=250,dec=0"
  (season, message) = each(
    ("nov-feb=300 --season jan=300", twice),
    ("jan=1,JAN=1", twice),
    ("jun-sep=1,200", unreadable),
    ("jan=1 --season june=2", unreadable),
  )
  with_tool(() => {
    expect run_command("{command} --roof 100 --use 100 --season {season}")
      == CommandResult { exit_code: 2, stderr: "raintank: {message} (see --help)\n" }
  })
}
