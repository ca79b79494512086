// The report that helps a person pick a size. Its advice comes last, so that it's still on the
// screen after a long table.
import unicode
import ./calendar { Period }
import ./holding { Holding }
import ./rainfall { Totals }
import ./shortage
import ./units { Shortage, millilitres_per_litre, volume_of }

// Each goal is to run dry in at most one year out of this many.
const goals: List<Int> = [2, 5, 10, 20]

// A shorter record may well have no drought in it.
const years_to_trust = 20

const bar_width = 16

// The shortages have to be in order of size.
pub fn text(record: Totals, holding: Holding, shortages: [Shortage]) -> Text {
  whole_years = record.period.years().count(year => year.end <= record.period.hours)
  sections = [
    overview(record, holding, whole_years),
    shortage_table(record.period, shortages),
    suggestions(shortages, whole_years),
    cautions(record, holding, whole_years),
  ]

  sections.filter(section => not section.is_empty()).join("\n")
}

// Returns the millilitres that the roof catches in an average day, rounded down.
fn daily_runoff(record: Totals, holding: Holding) -> Int {
  Int(24 * i128(record.rain) * holding.roof / record.period.hours)
}

fn overview(record: Totals, holding: Holding, whole_years: Size) -> Text {
  hours = record.period.hours
  amount: Text = if whole_years == 0 {
    "{(record.rain / 1000).with_commas()} mm in all"
  } else {
    hours_per_year = 8766
    "{Int(i128(record.rain) * hours_per_year / hours / 1000).with_commas()} mm a year"
  }

  runoff = (daily_runoff(record, holding) / millilitres_per_litre).with_commas()
  rows: List<List<Text>> = [
    ["Rain", "{amount}, from {record.period.start.date} to {record.period.hour(hours - 1).date}"],
    ["Roof", "{holding.roof.with_commas()} m², which catches {runoff} L on an average day"],
    ["Use", "{holding.daily_use.with_commas()} L a day, from a tank that starts full"],
  ]

  unicode.format_table(rows, [])
}

// Lists the tanks up to the first that never ran dry, since every bigger one would repeat its row.
fn shortage_table(period: Period, shortages: [Shortage]) -> Text {
  listed = min(shortages.count(each => each.dry_hours > 0) + 1, shortages.size)
  most_hours = shortages.first()?.dry_hours else 0
  var rows: List<List<Text>> = [["Tank", "Dry years", "Spells", "Longest", "From", "Dry hours"]]
  for each in shortages[..listed] {
    rows.push([
      "{each.tank.with_commas()} L",
      each.dry_years.with_commas(),
      each.dry_spells.with_commas(),
      each.longest.map(spell => duration(spell.hours())) else "-",
      each.longest.map(spell => period.hour(spell.start).date.text()) else "-",
      each.dry_hours.with_commas(),
      bar(each.dry_hours, most_hours),
    ])
  }

  var table = unicode.format_table(rows, [:right, :right, :right, :right, :right, :right])
  if listed < shortages.size { table.add("No bigger tank ran dry either.\n") }
  table
}

// Rounds up, so that any shortage at all can be seen.
fn bar(hours: Size, most_hours: Size) -> Text {
  if hours == 0 { "" } else { "#".repeat((bar_width * hours).ceil_div(most_hours)) }
}

fn duration(hours: Size) -> Text {
  if hours < 24 {
    "{hours} h"
  } else {
    "{(hours / 24).with_commas()} d {"{hours % 24}".pad_start(2)} h"
  }
}

// Leaves out a goal that the record is too short to judge. Only whole years earn a dry one, so a
// few extra days of record can't make a tank look better.
fn suggestions(shortages: [Shortage], whole_years: Size) -> Text {
  var rows = List<List<Text>>()
  for years in goals.filter(years => years <= whole_years) {
    rows.push(suggestion("  in at most 1 year in {years}", shortages, whole_years / years))
  }

  rows.push(suggestion("  never", shortages, 0))
  "The smallest of these tanks that ran dry\n" + unicode.format_table(rows, [:left, :right])
}

fn suggestion(goal: Str, shortages: [Shortage], max_dry_years: Size) -> List<Text> {
  chosen = shortage.smallest_tank(shortages, max_dry_years) else return [goal, "none"]
  size = "{chosen.tank.with_commas()} L"
  longest = chosen.longest else return [goal, size]
  [goal, size, "(at worst for {duration(longest.hours())} on end)"]
}

fn cautions(record: Totals, holding: Holding, whole_years: Size) -> Text {
  var lines = ""
  if daily_runoff(record, holding) < volume_of(holding.daily_use) {
    lines.add("Careful: you use more than the roof catches, so any tank runs dry in the end.\n")
    lines.add("A big one only lasts because it starts full. Add roof, or use less.\n")
  }

  if whole_years < years_to_trust {
    lines.add("Careful: under {years_to_trust} years of rainfall can easily miss a bad drought.\n")
  }

  lines
}
