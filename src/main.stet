// The command line, and all of the program's input and output.
import cli
import io
import system
import ./budget
import ./csv_output
import ./holding { Holding, Runoff, SquareMetres }
import ./rainfall { Record }
import ./rainfall_file
import ./reading
import ./report
import ./seasons { SeasonLists }
import ./shortage { Survey }
import ./tank_sizes { TankSizes }
import ./units { Hours, Litres, Shower, volume_of }
import ./weather { Climate }

// Tells you how often each size of rainwater tank would run dry.
type Command =
  // compare tank sizes on a CSV file of hourly rain, or - for standard input
  | size(rainfall: cli.FileOrDash, SizeOptions)
  // print one tank's level after every hour, as CSV
  | levels(rainfall: cli.FileOrDash, LevelsOptions)
  // print one tank's water month by month, and how much you'd have to buy, as CSV
  | budget(rainfall: cli.FileOrDash, BudgetOptions)
  // print made-up hourly rainfall, with seasons and droughts
  | weather(WeatherOptions)

Command is cli.Cli

// The options that `size`, `levels` and `budget` share. They differ only in the largest roof.
data HoldingOptions<Roof> {
  roof: Roof,            // the area that drains to the tank, in square metres
  runoff: Runoff = 100,  // the share of its rain that reaches the tank, 1 to 100
  use: Litres,           // the water that's used each day
  season: SeasonLists,   // the daily use in some months, as in jun-sep=250,dec=0
}

HoldingOptions<Roof: cli.Cli> is cli.Cli {
  roof as "--roof M2",
  runoff as "--runoff PERCENT",
  use as "--use LITRES",
  season as "--season MONTHS=LITRES"
}

// The caller passes the options' roof too, since generic code can't treat a `Roof` as an integer.
fn holding_of<Roof>(options: HoldingOptions<Roof>, roof: SquareMetres) -> Holding {
  Holding {
    roof,
    runoff: options.runoff,
    daily_use: options.use,
    seasons: seasons.by_month(options.season),
  }
}

data SizeOptions {
  holding: HoldingOptions<SquareMetres>,
  tanks: TankSizes = TankSizes.usual(),  // sizes in litres, or FIRST-LAST/STEP, with commas between
  csv: Bool,                             // print every size as CSV, in place of the report
}

SizeOptions is cli.Cli { tanks as "--tanks SIZES" }

data LevelsOptions {
  holding: HoldingOptions<SquareMetres>,
  tank: Litres,  // the tank's size
}

LevelsOptions is cli.Cli { tank as "--tank LITRES" }

// A budget adds up all the rain that's caught, so it allows a smaller roof than the others do.
data BudgetOptions {
  holding: HoldingOptions<budget.Roof>,
  tank: Litres,  // the tank's size
  yearly: Bool,  // print a row for each of the record's years, in place of each month
}

BudgetOptions is cli.Cli { tank as "--tank LITRES" }

data WeatherOptions {
  years: weather.Years = 50,              // how many years to make up
  annual_rain: weather.AnnualRain = 800,  // the average rain in a year with no drought
  wettest_month: weather.Month = 1,       // the peak of the wet season, where January is 1
  seed: Int = 1,                          // each seed gives different weather
}

WeatherOptions is cli.Cli { annual_rain as "--annual-rain MM" }

fn print_sizes(path: Path?, options: SizeOptions) {
  holding = holding_of(options.holding, options.holding.roof)
  (survey, summary) = reading.read<Survey?>(path, none, (edit begun, start, showers) => {
    if begun is none {
      begun = Survey.new(holding, start, :from(start.date), options.tanks.list())
    }

    if edit begun is some(so_far) { so_far.add(showers) }
  })

  period = summary.period
  shortages = (survey else panic("a record has a first hour")).finish(Hours(period.hours))
  if options.csv {
    io.with_stdout(add => csv_output.write_shortages(period, shortages, add))
  } else {
    text = report.text(summary, holding, shortages.list())
    io.with_stdout(add => add(text))
  }
}

// This keeps the whole record, so that nothing is printed for a file that turns out to be bad.
fn read_record(path: Path?) -> Record {
  (showers, summary) = reading.read(path, List<Shower>(), (edit all, _, more) => all.extend(more))
  Record { period: summary.period, showers }
}

fn print_levels(path: Path?, options: LevelsOptions) {
  holding = holding_of(options.holding, options.holding.roof)
  record = read_record(path)
  io.with_stdout(add => csv_output.write_levels(record, holding, volume_of(options.tank), add))
}

fn print_budget(path: Path?, options: BudgetOptions) {
  holding = holding_of(options.holding, options.holding.roof)
  record = read_record(path)
  interval: budget.Interval = if options.yearly { :year } else { :month }
  rows = budget.rows(record, holding, volume_of(options.tank), interval)
  io.with_stdout(add => csv_output.write_budget(record.period, rows, add))
}

fn print_weather(options: WeatherOptions) {
  climate = Climate { annual_rain: options.annual_rain, wettest_month: options.wettest_month }
  record = weather.make_up(climate, options.years, options.seed)
  io.with_stdout(add => csv_output.write_rainfall(record, add))
}

fn run(command: Command) {
  match command {
    :size(file, options) => print_sizes(file.path(), options)
    :levels(file, options) => print_levels(file.path(), options)
    :budget(file, options) => print_budget(file.path(), options)
    :weather(options) => print_weather(options)
  }
}

// Rewords the refusal of a `--tanks` such as 10,000, and returns any other error as it is. cli has
// one message for all sizes that can't be read. Its error has only the value's position, since a
// value could be a secret, so this has to look the value up in the arguments.
fn explain_thousands_in_tanks(take e: cli.Error) -> cli.Error {
  (:invalid, some(at)) = (e.reason, e.position) else return e
  if e.name != "--tanks" or not tank_sizes.has_thousands_mark(Env.args()[at]) { return e }
  advice: LogLine = "write each size with no comma inside it, as in 22500"
  order: LogLine = "for two sizes put the larger first, as in 500,22"
  cli.invalid("raintank", "--tanks has what looks like a thousands mark: {advice}, and {order}")
}

fn main() -> u8 {
  command = cli.read<Command>("raintank", reject_repeats: true) catch e {
    return cli.report(explain_thousands_in_tanks(e))
  }

  run(command) catch failure {
    message: Text = match failure {
      rainfall_file.Error(e) => "bad rainfall file: {e.message()}"
      io.Error(e) => "{e}"
    }

    return io.report(1, "raintank: {system.unquoted_line(message)}")
  }

  0
}
