// The wording of the report that helps a person pick a size. Its advice comes last, so that it's
// still on the screen after a long table.
import ./advice
import ./averages
import ./calendar { Period }
import ./gauge { Totals }
import ./holding { Holding }
import ./rainfall { Summary }
import ./right_aligned { duration }
import ./seasons { month_name }
import ./size_table
import ./units { Shortage, millilitres_per_litre }

// A shorter record may well have no drought in it.
const years_to_trust = 20

// The shortages have to be in order of size.
pub fn text(summary: Summary, holding: Holding, shortages: [Shortage]) -> Text {
  whole_years = summary.period.whole_years()
  sections = [
    overview(summary, holding, whole_years),
    size_table.text(summary.period, shortages),
    suggestions(shortages, whole_years),
    cautions(summary.averaged, holding, whole_years),
  ]

  sections.filter(section => not section.is_empty()).join("\n")
}

fn overview(summary: Summary, holding: Holding, whole_years: Size) -> Text {
  Summary { period, averaged } = summary
  amount: Text = if whole_years == 0 {
    "{(averaged.rain / 1000).with_commas()} mm in all"
  } else {
    "{(averages.yearly_rain(averaged) / 1000).with_commas()} mm a year"
  }

  share: Text = if holding.runoff < 100 { " at {holding.runoff}% runoff" } else { "" }
  caught = (averages.daily_catch(averaged, holding) / millilitres_per_litre).with_commas()
  "Rain  {amount}, from {period.start.date} to {period.hour(period.hours - 1).date}\n"
    + "Roof  {holding.roof.with_commas()} m²{share}, which catches {caught} L on an average day\n"
    + use_lines(averaged.period, holding)
}

fn use_lines(period: Period, holding: Holding) -> Text {
  if not holding.has_seasons() {
    return "Use   {holding.daily_use.with_commas()} L a day, from a tank that starts full\n"
  }

  figures = List.filled_by(12, index => holding.daily_use_in(index + 1).with_commas())
  width = figures.map(figure => figure.size).max() else 0
  cells = List.filled_by(12, index => "{month_name(index + 1)} {figures[index].pad_start(width)}")
  average = averages.use_over(holding, period).average_day.with_commas()
  "Use   {average} L on an average day, from a tank that starts full\n"
    + "      {cells[..6].join("  ")}  L a day\n"
    + "      {cells[6..].join("  ")}  L a day\n"
}

fn suggestions(shortages: [Shortage], whole_years: Size) -> Text {
  rows = advice.picks(shortages, whole_years).map(pick => suggestion(pick))
  goal_width = rows.map(row => row.goal.size).max() else 0
  size_width = rows.map(row => row.size.size).max() else 0
  var lines = "The smallest of these tanks that ran dry\n"
  for row in rows {
    lines.add("  {row.goal.pad_end(goal_width)}  {row.size.pad_start(size_width)}{row.dry_time}\n")
  }

  lines
}

data Suggestion { goal: Text, size: Text, dry_time: Text = "" }

fn suggestion(pick: advice.Pick) -> Suggestion {
  goal: Text = match pick.goal {
    :one_year_in(years) => "in at most 1 year in {years}"
    :never_dry => "never"
  }

  chosen = pick.chosen else return Suggestion { goal, size: "none" }
  Suggestion { goal, size: "{chosen.tank.with_commas()} L", dry_time: dry_time(chosen) }
}

// One drought can be many spells, so the longest alone would make it look short.
fn dry_time(shortage: Shortage) -> Text {
  longest = shortage.longest else return ""
  "  ({duration(shortage.dry_hours)} in all, longest {duration(longest.hours())})"
}

fn cautions(averaged: Totals, holding: Holding, whole_years: Size) -> Text {
  var lines = ""
  if averages.uses_more_than_it_catches(averaged, holding) {
    lines.add("Careful: you use more than the roof catches, so any tank runs dry in the end.\n")
    lines.add("A big one only lasts because it starts full. Add roof, or use less.\n")
  }

  if whole_years < years_to_trust {
    lines.add("Careful: under {years_to_trust} years of rainfall can easily miss a bad drought.\n")
  }

  lines
}
