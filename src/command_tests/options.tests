// Command lines that are refused, whichever option is at fault.
import server/scenarios { CommandResult, run_command }
import ../main { with_tool }

test "a number that's missing or out of range ends with 2" with scenarios {
  options = each(
    "--roof 50 --use 240",
    "--roof -1 --use 240 --tank 15",
    "--roof 50 --use 2.5 --tank 15",
    "--roof 50 --use 240 --tank 1000001",
  )
  with_tool(() => {
    expect run_command("{each("levels", "budget")} shower.csv {options}").exit_code == 2
  })
}

test "a second value never replaces the first" with scenarios {
  (command, name) = each(
    ("size shower.csv --roof 100 --use 100 --use 50", "--use"),
    ("size shower.csv --tanks 30000 --roof 100 --use 150 --tanks=60000", "--tanks"),
    ("budget shower.csv --roof 100 --runoff 0.85 --runoff 80 --use 150 --tank 5000", "--runoff"),
    ("weather --seed 2 --years 1 --seed 2", "--seed"),
  )
  with_tool(() => {
    expect run_command(command)
      == CommandResult { exit_code: 2, stderr: "raintank: {name} was given twice (see --help)\n" }
  })
}

// The options are taken from the help, so that this covers any that are added.
test "every option with a value, except --season, is refused if it's given twice" with scenarios {
  command = each("size shower.csv", "levels shower.csv", "budget shower.csv", "weather")
  with_tool(() => {
    names = options_with_values(run_command("{command} --help").stdout)
    once = names.filter(name => name != "--season").map(name => "{name} 1")
    expect once.size >= 4 and run_command("{command} {once.join(" ")}").exit_code == 0
    for option in once {
      stderr = "raintank: {option.cut(' ').0} was given twice (see --help)\n"
      for again in [option, option.replace(" 1", "=2")] {
        expect run_command("{command} {once.join(" ")} {again}")
          == CommandResult { exit_code: 2, stderr }
      }
    }
  })
}

// The help lists such an option as in "--roof M2  the area", and a flag as in "--csv  print".
fn options_with_values(help: Str) -> List<Text> {
  var names = List<Text>()
  for line in help.lines() {
    (name, some(_)) = line.trim().cut_text("  ").0.cut(' ') else continue
    if name.starts_with("--") { names.push(name) }
  }

  names
}

test "no other option takes a number with a comma" with scenarios {
  command = each(
    "size shower.csv --roof 1,000 --use 240",
    "size shower.csv --roof 50 --use 1,000",
    "levels shower.csv --roof 50 --use 240 --tank 10,000",
    "budget shower.csv --roof 50 --use 240 --tank 10,000",
    "weather --years 1,000",
    "weather --annual-rain 1,200",
  )
  with_tool(() => { expect run_command(command).exit_code == 2 })
}
