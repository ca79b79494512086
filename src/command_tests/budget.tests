// What `budget` prints.
import server/scenarios { CommandResult, run_command }
import ../main { with_rain, with_tool }
import ../samples { budget_header, file_from, file_of }

test "budget prints a row for each month, or for each year" with scenarios {
  months = budget_header
    + "2020-12-31T21:00,500.000,300.000,0.000,400.000,300.000,0\n"
    + "2021-01-01T00:00,1050.000,800.000,250.000,300.000,500.000,2\n"
  years = budget_header + "2020-12-31T21:00,1550.000,1100.000,250.000,700.000,500.000,2\n"
  input = file_from("2020-12-31T21:00", ["5", "0", "0", "0", "0.5", "0", "10"])
  command = "budget - --roof 100 --use 2400 --season jan=4800 --tank 500"
  with_tool(() => {
    expect run_command(command, input: input) == CommandResult { stdout: months }
    expect run_command("{command} --yearly", input: input) == CommandResult { stdout: years }
  })
}

test "budget counts all the rain on the largest roof, and refuses a larger one" with scenarios {
  stdout = budget_header
    + "2020-02-29T22:00,1000000000.000,83333.333,0.000,999916666.667,50000.000,0\n"
    + "2020-03-01T00:00,0.000,83333.333,33333.333,0.000,0.000,1\n"
  stderr = "raintank: --roof: has to be from 0 to 1,000,000 for a budget (see --help)\n"
  input = file_from("2020-02-29T22:00", ["500", "500", "0", "0"])
  options = "--use 1000000 --tank 50000"
  with_tool(() => {
    expect run_command("budget - --roof 1000000 {options}", input: input)
      == CommandResult { stdout }
    expect run_command("budget - --roof 1000001 {options}", input: input)
      == CommandResult { exit_code: 2, stderr }
    expect run_command("levels - --roof 1000001 {options}", input: input).exit_code == 0
  })
}

test "budget refuses too large a roof for a named file too" with scenarios {
  stderr = "raintank: --roof: has to be from 0 to 1,000,000 for a budget (see --help)\n"
  with_rain(file_of(["0", "1.2"]), () => {
    expect run_command("budget rain.csv --roof 1000001 --use 150 --tank 5000")
      == CommandResult { exit_code: 2, stderr }
  })
}

test "budget's help lists the holding's options, and then its own" with scenarios {
  stdout = """
    usage: raintank budget [options] RAINFALL
    print one tank's water month by month, and how much you'd have to buy, as CSV
      --roof M2               the area that drains to the tank, in square metres (required)
      --runoff PERCENT        the share of its rain that reaches the tank, 1 to 100 (100 by default)
      --use LITRES            the water that's used each day (required)
      --season MONTHS=LITRES  the daily use in some months, as in jun-sep=250,dec=0 (can be repeated)
      --tank LITRES           the tank's size (required)
      --yearly                print a row for each of the record's years, in place of each month
      -h, --help

    """
  with_tool(() => {
    expect run_command("budget --help") == CommandResult { stdout }
  })
}
