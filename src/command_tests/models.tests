// Slow, plain models of what the commands print. They check the program, so they must share none of
// its logic.
import ../holding { Holding }
import ../rainfall { Record }
import ../samples { budget_header }
import ../slow/hourly { rain_of }

// Works out what each hour catches, from README.md's rules alone.
fn catch_model(record: Record, holding: Holding) -> List<Int> {
  var catches = List<Int>(), hundredths = 0
  for rain in rain_of(record) {
    hundredths += rain * holding.roof * holding.runoff
    catches.push(hundredths / 100)
    hundredths %= 100
  }

  catches
}

// Works out one tank's `levels` output and its line of `size --csv`, from README.md's rules alone.
// The record has to be shorter than a year.
pub fn tank_model(record: Record, holding: Holding, tank: Int) -> (Text, Text) {
  var level = 1000 * tank, levels = "time,litres\n"
  var hours = 0, spells = 0, streak = 0, longest = 0, from = ""
  for hour, inflow in catch_model(record, holding) {
    daily = 1000 * (holding.seasons[record.period.hour(hour).date.month - 1] else holding.daily_use)
    left = level + inflow - (daily * (hour + 1) / 24 - daily * hour / 24)
    level = left.clamp(0, 1000 * tank)
    levels.add("{record.period.hour(hour)},{level / 1000}.{(level % 1000).zero_pad(3)}\n")
    streak = if left < 0 { streak + 1 } else { 0 }
    (hours, spells) = (hours + Int(streak > 0), spells + Int(streak == 1))
    if streak > longest {
      (longest, from) = (streak, "{record.period.hour(hour + 1 - streak)}")
    }
  }

  (levels, "{tank},{Int(hours > 0)},{spells},{hours},{longest},{from}")
}

// Works out `budget`'s output from README.md's rules alone.
pub fn budget_model(record: Record, holding: Holding, tank: Int) -> Text {
  var output: Text = budget_header, level = 1000 * tank, from = record.period.start
  var caught = 0, needed = 0, short = 0, spilled = 0, dry_hours = 0
  for hour, inflow in catch_model(record, holding) {
    daily = 1000 * (holding.seasons[from.date.month - 1] else holding.daily_use)
    wanted = daily * (hour + 1) / 24 - daily * hour / 24
    met = min(wanted, level + inflow)
    kept = min(level + inflow - met, 1000 * tank)
    (caught, needed, short) = (caught + inflow, needed + wanted, short + wanted - met)
    (spilled, level) = (spilled + level + inflow - met - kept, kept)
    dry_hours += Int(met < wanted)
    next = record.period.start.plus(hour + 1) else panic("the record is before the year 9999")
    if hour + 1 < record.period.hours and next.date.month == from.date.month { continue }
    amounts = [caught, needed, short, spilled, level].map(amount => {
      "{amount / 1000}.{(amount % 1000).zero_pad(3)}"
    })

    output.add("{from},{amounts.join(",")},{dry_hours}\n")
    (from, caught, needed, short, spilled, dry_hours) = (next, 0, 0, 0, 0, 0)
  }

  output
}
