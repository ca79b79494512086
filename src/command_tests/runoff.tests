// `--runoff`, in each command that takes it.
import server/scenarios { CommandResult, run_command }
import ../main { with_tool }
import ../samples { budget_header, file_from, file_of, sizes_header }

test "levels takes a share that isn't whole square metres" with scenarios {
  stdout = """
    time,litres
    2020-01-01T00:00,199.000
    2020-01-01T01:00,198.000
    2020-01-01T02:00,198.800
    2020-01-01T03:00,197.800
    2020-01-01T04:00,200.000

    """
  input = file_of(["0", "0", "0.4", "0", "2"])
  with_tool(() => {
    expect run_command("levels - --roof 6 --runoff 75 --use 24 --tank 200", input: input)
      == CommandResult { stdout }
  })
}

test "size counts only the rain that reaches the tank" with scenarios {
  stdout = sizes_header + """
    0,1,2,5,3,2020-01-01T03:00
    400,1,1,3,3,2020-01-01T03:00
    950,1,1,1,1,2020-01-01T05:00
    1000,0,0,0,0,

    """
  input = file_of(["0", "0", "2.5", "0", "0", "0"])
  command = "size - --roof 100 --runoff 80 --use 4800 --tanks 0,400,950,1000 --csv"
  with_tool(() => {
    expect run_command(command, input: input) == CommandResult { stdout }
  })
}

test "a budget counts the lost rain as neither caught nor spilled" with scenarios {
  stdout = budget_header
    + "2020-12-31T21:00,425.000,300.000,0.000,325.000,300.000,0\n"
    + "2021-01-01T00:00,892.500,800.000,257.500,150.000,500.000,2\n"
  input = file_from("2020-12-31T21:00", ["5", "0", "0", "0", "0.5", "0", "10"])
  command = "budget - --roof 100 --runoff 85 --use 2400 --season jan=4800 --tank 500"
  with_tool(() => {
    expect run_command(command, input: input) == CommandResult { stdout }
  })
}

test "the report names a runoff below 100, and warns by what it catches" with scenarios {
  too_little = """
    Careful: you use more than the roof catches, so any tank runs dry in the end.
    A big one only lasts because it starts full. Add roof, or use less.

    """
  (runoff, roof, warning) = each(
    (80, "100 m² at 80% runoff, which catches 800 L", too_little),
    (100, "100 m², which catches 1,000 L", ""),
  )
  stdout = """
    Rain  2 mm in all, from 2020-01-01 to 2020-01-01
    Roof  {roof} on an average day
    Use   960 L a day, from a tank that starts full

     Tank  Dry years  Spells  Longest        From  Dry hours
    100 L          1       1      1 h  2020-01-01          1  ################
    200 L          0       0        -           -          0

    The smallest of these tanks that ran dry
      never  200 L

    {warning}Careful: under 20 years of rainfall can easily miss a bad drought.

    """
  input = file_of(["0", "0", "2.5", "0", "0", "0"])
  command = "size - --roof 100 --runoff {runoff} --use 960 --tanks 100,200"
  with_tool(() => {
    expect run_command(command, input: input) == CommandResult { stdout }
  })
}

test "a runoff that isn't a whole number from 1 to 100 ends with 2" with scenarios {
  command = each("size shower.csv", "levels shower.csv --tank 5", "budget shower.csv --tank 5000")
  runoff = each("0", "101", "-1", "0.85", "85%", "85.0", "99999999999999999999", "")
  with_tool(() => {
    refusal = run_command("{command} --roof 100 --use 150 --runoff {runoff}")
    expect (refusal.exit_code, refusal.stdout) == (2, "")
    expect refusal.stderr.contains("--runoff")
  })
}

test "the limits on the roof and the rain are the same at any runoff" with scenarios {
  options = "--runoff {each(1, 50, 99)} --use 150"
  (command, largest) = each(
    ("size", 4_294_967_295),
    ("levels --tank 5000", 4_294_967_295),
    ("budget --tank 5000", 1_000_000),
  )
  (heaviest, coded) = (file_of(["0", "500", "500"]), file_of(["0", "999.9", "0"]))
  with_tool(() => {
    expect run_command("{command} - --roof {largest} {options}", input: heaviest).exit_code == 0
    expect run_command("{command} - --roof {largest + 1} {options}", input: heaviest).exit_code == 2
    refusal = run_command("{command} - --roof 100 {options}", input: coded)
    expect (refusal.exit_code, refusal.stdout) == (1, "")
    expect refusal.stderr.contains("line 3: expected from 0 to 500 mm")
  })
}
