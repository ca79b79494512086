// The rainfall files that the commands read, and those that they refuse.
import server/scenarios { CommandResult, run_command }
import ../main { with_rain, with_tool }
import ../samples { file_of }

test "weather prints a file that the other commands read" with scenarios {
  with_tool(() => {
    made_up = run_command("weather --years 1 --annual-rain 0").stdout
    expect made_up.starts_with("time,rain_mm\n2001-01-01T00:00,0\n")
    levels = run_command("levels - --roof 50 --use 1 --tank 400", input: made_up).stdout
    expect levels.ends_with("\n2001-12-31T23:00,35.000\n")
  })
}

test "rainfall that can't be read ends with 1" with scenarios {
  options = "--roof 50 --use 240 --tank 15"
  with_tool(() => {
    expect run_command("levels x {options}")
      == CommandResult { exit_code: 1, stderr: "raintank: \"x\": no such file or folder\n" }
    stderr = "raintank: bad rainfall file: line 1: expected the header time,rain_mm\n"
    expect run_command("levels - {options}", input: "rain")
      == CommandResult { exit_code: 1, stderr }
  })
}

test "nothing is printed for a file whose last line is bad" with scenarios {
  command = each("size - --csv", "size -", "levels - --tank 15", "budget - --tank 15")
  with_tool(() => {
    input = run_command("weather --years 1").stdout + "2002-01-01T01:00,0\n"
    stderr = "raintank: bad rainfall file: line 8762: "
      + "expected the hour after 2001-12-31T23:00, but found 2002-01-01T01:00\n"
    expect run_command("{command} --roof 50 --use 240", input: input)
      == CommandResult { exit_code: 1, stderr }
  })
}

test "a file may end between CR and LF, but a CR alone ends no other line" with scenarios {
  command = "levels - --roof 100 --use 4800 --tank 1000"
  stdout = "time,litres\n2020-01-01T00:00,800.000\n2020-01-01T01:00,720.000\n"
  input = "time,rain_mm\r\n2020-01-01T00:00,0\r\n2020-01-01T01:00,1.2\r"
  with_tool(() => {
    expect run_command(command, input: input) == CommandResult { stdout }
    refusal = run_command(command, input: input.replace(",0\r\n", ",0\r"))
    expect (refusal.exit_code, refusal.stdout) == (1, "")
    expect refusal.stderr.contains("line 2")
  })
}

test "a missing reading's code, or any hour over 500 mm, ends with 1" with scenarios {
  command = each("size rain.csv", "levels - --tank 3000", "budget - --tank 3000")
  input = file_of(["0", "500", each("999.9", "999", "500.001", "6e2"), "0"])
  stderr = "raintank: bad rainfall file: line 4: "
    + "expected from 0 to 500 mm of rain, with at most three decimal places\n"
  with_rain(input, () => {
    expect run_command("{command} --roof 100 --use 150", input: input)
      == CommandResult { exit_code: 1, stderr }
  })
}

test "500 mm counts as rain, and so does 99.9" with scenarios {
  stdout = """
    time,litres
    2020-01-01T00:00,2000.000
    2020-01-01T01:00,1500.000
    2020-01-01T02:00,599.900
    2020-01-01T03:00,99.900

    """
  input = file_of(["0", "500", "99.9", "5e2"])
  with_tool(() => {
    expect run_command("levels - --roof 1 --use 24000 --tank 3000", input: input)
      == CommandResult { stdout }
  })
}

test "one file may mix the ways to spell a line and an amount" with scenarios {
  stdout = """
    time,litres
    2020-02-28T22:00,800.000
    2020-02-28T23:00,602.500
    2020-02-29T00:00,602.500
    2020-02-29T01:00,452.500
    2020-02-29T02:00,372.500

    """
  input = "\u{feff}time,rain_mm\r\n2020-02-28 22:00,0\r\n2020-02-28 23:00,25e-3\r\n\r\n"
    + "2020-02-29 00:00,+2\r\n2020-02-29 01:00,.5\r\n2020-02-29T02:00,1.2E+000"
  with_tool(() => {
    expect run_command("levels - --roof 100 --use 4800 --tank 1000", input: input)
      == CommandResult { stdout }
  })
}

test "an exponent of four digits ends with 1" with scenarios {
  input = file_of(["0", "1.2E+0000", "0"])
  stderr = "raintank: bad rainfall file: line 3: "
    + "expected from 0 to 500 mm of rain, with at most three decimal places\n"
  with_tool(() => {
    expect run_command("levels - --roof 100 --use 4800 --tank 1000", input: input)
      == CommandResult { exit_code: 1, stderr }
  })
}

test "a blank line doesn't stand for a missing hour" with scenarios {
  stderr = "raintank: bad rainfall file: line 5: "
    + "expected the hour after 2020-01-01T01:00, but found 2020-01-01T03:00\n"
  with_rain(file_of(["0", "1.2"]) + "\n2020-01-01T03:00,0\n", () => {
    expect run_command("budget rain.csv --roof 100 --use 150 --tank 5000")
      == CommandResult { exit_code: 1, stderr }
  })
}
