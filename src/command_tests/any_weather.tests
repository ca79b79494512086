// Runs the commands on generated weather, roofs and uses, and compares what they print with the
// models, and with each other.
import random
import server/scenarios { CommandResult, run_command }
import ../holding { Holding }
import ../main { with_tool }
import ../samples { any_holding, any_record, written }
import ./models { budget_model, tank_model }

fn options_for(holding: Holding) -> Text {
  var options = "--roof {holding.roof} --use {holding.daily_use}"
  if holding.runoff < 100 { options.add(" --runoff {holding.runoff}") }
  for at, name in "jan feb mar apr may jun jul aug sep oct nov dec".words().list() {
    if holding.seasons[at] is some(litres) { options.add(" --season {name}={litres}") }
  }

  options
}

// No proof covers the way from the command line to the proved code, or from there to the output.
test "what's printed for any weather matches a model" (seed: Int) with scenarios {
  var rng = random.new(seed)
  (record, holding) = (any_record(rng.between(1, 200), edit rng), any_holding(edit rng))
  (small, big) = (rng.below(50), rng.between(50, 2000))
  (levels, small_line) = tank_model(record, holding, small)
  (input, options) = (written(record), options_for(holding))
  with_tool(() => {
    expect run_command("levels - {options} --tank {small}", input: input)
      == CommandResult { stdout: levels }
    sizes = run_command("size - {options} --tanks {big},{small} --csv", input: input).stdout
    expect sizes.cut('\n').1 == "{small_line}\n{tank_model(record, holding, big).1}\n"
  })
}

test "the budget for any weather matches a model" (seed: Int) with scenarios {
  var rng = random.new(seed)
  (record, drawn) = (any_record(rng.between(1, 200), edit rng), any_holding(edit rng))
  (holding, tank) = (Holding { ..drawn, roof: min(drawn.roof, 1_000_000) }, rng.below(300))
  input = written(record)
  with_tool(() => {
    expect run_command("budget - {options_for(holding)} --tank {tank}", input: input)
      == CommandResult { stdout: budget_model(record, holding, tank) }
  })
}

test "a share that's whole square metres prints what that roof does" (seed: Int) with scenarios {
  var rng = random.new(seed)
  (record, drawn) = (any_record(rng.between(1, 200), edit rng), any_holding(edit rng))
  input = written(record)
  runoff = rng.between(1, 99)
  roof = rng.below(20) * 100 / runoff.gcd(100)
  (lossy, smaller) = (
    options_for(Holding { ..drawn, roof, runoff }),
    options_for(Holding { ..drawn, roof: roof * runoff / 100, runoff: 100 }),
  )
  with_tool(() => {
    for command in ["size - --csv --tanks 0-300/7", "levels - --tank 300", "budget - --tank 300"] {
      stdout = run_command("{command} {smaller}", input: input).stdout
      expect run_command("{command} {lossy}", input: input) == CommandResult { stdout }
    }
  })
}

// Turns a line of `size --csv` into the words of its row in the report, without commas or a bar.
fn row_words(csv_line: Str) -> Text {
  [tank, years, spells, hours, longest_text, from] =
    csv_line.split(',').list() else panic("there are six columns")
  longest = longest_text.to_int() else panic("that's a number")
  days: Text = if longest >= 24 { "{longest / 24} d " } else { "" }
  "{tank} L {years} {spells} {days}{longest % 24} h {from.cut('T').0} {hours}"
}

// A claim says how many rows the table needs, but none says that they're printed.
test "the report has a row for every tank that ran dry" (seed: Int) with scenarios {
  var rng = random.new(seed)
  (record, holding) = (any_record(rng.between(1, 200), edit rng), any_holding(edit rng))
  input = written(record)
  command = "size - {options_for(holding)} --tanks 0-{rng.below(1200)}/1"
  with_tool(() => {
    csv = run_command("{command} --csv", input: input).stdout
    printed = run_command(command, input: input).stdout
    ran_dry = csv.lines()[1..].filter(line => not line.ends_with(","))
    barred = printed.lines().filter(line => line.ends_with("#"))
    expect barred.map(row => row.trim_chars("#").replace(",", "").words().list().join(" "))
      == ran_dry.map(line => row_words(line))
  })
}
