// The report that helps a person pick a size. Its advice comes last, so that it's still on the
// screen after a long table.
import ./advice
import ./averages
import ./calendar { Period }
import ./gauge { Totals }
import ./holding { Holding }
import ./rainfall { Summary }
import ./seasons { month_name }
import ./units { Shortage, millilitres_per_litre }

// A shorter record may well have no drought in it.
const years_to_trust = 20

const headings: List<Text> = ["Tank", "Dry years", "Spells", "Longest", "From", "Dry hours"]
const gap = 2
const bar_width = 16

// The shortages have to be in order of size.
pub fn text(summary: Summary, holding: Holding, shortages: [Shortage]) -> Text {
  whole_years = summary.period.whole_years()
  sections = [
    overview(summary, holding, whole_years),
    shortage_table(summary.period, shortages),
    suggestions(shortages, whole_years),
    cautions(summary.averaged, holding, whole_years),
  ]

  sections.filter(section => not section.is_empty()).join("\n")
}

fn overview(summary: Summary, holding: Holding, whole_years: Size) -> Text {
  Summary { period, averaged } = summary
  amount: Text = if whole_years == 0 {
    "{(averaged.rain / 1000).with_commas()} mm in all"
  } else {
    "{(averages.yearly_rain(averaged) / 1000).with_commas()} mm a year"
  }

  share: Text = if holding.runoff < 100 { " at {holding.runoff}% runoff" } else { "" }
  caught = (averages.daily_catch(averaged, holding) / millilitres_per_litre).with_commas()
  "Rain  {amount}, from {period.start.date} to {period.hour(period.hours - 1).date}\n"
    + "Roof  {holding.roof.with_commas()} m²{share}, which catches {caught} L on an average day\n"
    + use_lines(averaged.period, holding)
}

fn use_lines(period: Period, holding: Holding) -> Text {
  if not holding.has_seasons() {
    return "Use   {holding.daily_use.with_commas()} L a day, from a tank that starts full\n"
  }

  figures = List.filled_by(12, index => holding.daily_use_in(index + 1).with_commas())
  width = figures.map(figure => figure.size).max() else 0
  cells = List.filled_by(12, index => "{month_name(index + 1)} {figures[index].pad_start(width)}")
  average = averages.use_over(holding, period).average_day.with_commas()
  "Use   {average} L on an average day, from a tank that starts full\n"
    + "      {cells[..6].join("  ")}  L a day\n"
    + "      {cells[6..].join("  ")}  L a day\n"
}

// Lists the tanks up to the first that never ran dry, since every bigger one would repeat its row.
fn shortage_table(period: Period, shortages: [Shortage]) -> Text {
  listed = shortages[..row_count(shortages)]
  most_hours = shortages.first()?.dry_hours else 0

  // Each cell is set against its column's right edge, in a line of spaces.
  var edges = List.filled(headings.size, Size(0)), width: Size = 0
  for column, cell in widest_cells(listed) {
    edges[column] = width + max(headings[column].size, cell.size)
    width = edges[column] + gap
  }

  var table = List.filled(width - gap, u8(' '))
  table.reserve((listed.size + 1) * (width + bar_width + 1))
  for column, heading in headings { put_text(edit table[..edges[column]], heading) }
  table.push('\n')
  for each in listed {
    start = table.size
    table.grow_by(width - gap, ' ')
    put_row(edit table[start..], edges, period, each)
    if each.dry_hours > 0 {
      // This rounds up, so that any shortage at all can be seen.
      table.grow_by(gap, ' ')
      table.grow_by((bar_width * each.dry_hours).ceil_div(most_hours), '#')
    }

    table.push('\n')
  }

  if listed.size < shortages.size { table.extend("No bigger tank ran dry either.\n") }
  table.into_text() else panic("the table is ASCII")
}

fn row_count(shortages: [Shortage]) -> Size {
  claim result <= shortages.size

  // The table never leaves out a tank that ran dry.
  claim every at in result..shortages.size { shortages[at].dry_hours == 0 }

  last_dry = shortages.find_last_where(each => each.dry_hours > 0) else -1
  min(last_dry + 2, shortages.size)
}

// Returns a cell for each column that's as wide as any in it.
fn widest_cells(shortages: [Shortage]) -> List<Text> {
  var tank = 0, years = 0, spells = 0, longest = 0, hours = 0
  for each in shortages {
    (tank, years) = (max(tank, each.tank), max(years, each.dry_years))
    (spells, hours) = (max(spells, each.dry_spells), max(hours, each.dry_hours))
    longest = max(longest, each.longest?.hours() else 0)
  }

  [
    "{tank.with_commas()} L",
    years.with_commas(),
    spells.with_commas(),
    duration(longest),
    if longest > 0 { "2001-01-31" } else { "-" },
    hours.with_commas(),
  ]
}

fn put_row(edit line: [u8], edges: [Size], period: Period, row: Shortage) {
  put_number(edit line[..edges[0]], row.tank, " L")
  put_number(edit line[..edges[1]], row.dry_years, "")
  put_number(edit line[..edges[2]], row.dry_spells, "")
  put_number(edit line[..edges[5]], row.dry_hours, "")
  spell = row.longest else {
    put_text(edit line[..edges[3]], "-")
    put_text(edit line[..edges[4]], "-")
    return
  }

  days = spell.hours() / 24
  put_number(edit line[..edges[3]], spell.hours() % 24, " h")
  if days > 0 { put_number(edit line[..edges[3] - " 23 h".size], days, " d") }
  put_text(edit line[..edges[4]], period.hour(spell.start).bytes()[.."2001-01-31".size])
}

// Writes the text at the end of `space`.
inline fn put_text(edit space: [u8], text: [u8]) { space[space.size - text.size..].copy_from(text) }

// Writes a number, with commas, and its unit at the end of `space`.
inline fn put_number(edit space: [u8], number: Size, unit: Str) {
  put_text(edit space, unit)
  var at = space.size - unit.size, rest = number, digits = 0
  loop {
    at -= 1
    space[at] = '0' + u8(rest % 10)
    (rest, digits) = (rest / 10, digits + 1)
    if rest == 0 { return }
    if digits == 3 {
      (at, digits) = (at - 1, 0)
      space[at] = ','
    }
  }
}

fn duration(hours: Size) -> Text {
  if hours < 24 {
    "{hours} h"
  } else {
    "{(hours / 24).with_commas()} d {"{hours % 24}".pad_start(2)} h"
  }
}

fn suggestions(shortages: [Shortage], whole_years: Size) -> Text {
  rows = advice.picks(shortages, whole_years).map(pick => suggestion(pick))
  goal_width = rows.map(row => row.goal.size).max() else 0
  size_width = rows.map(row => row.size.size).max() else 0
  var lines = "The smallest of these tanks that ran dry\n"
  for row in rows {
    lines.add("  {row.goal.pad_end(goal_width)}  {row.size.pad_start(size_width)}{row.dry_time}\n")
  }

  lines
}

data Suggestion { goal: Text, size: Text, dry_time: Text = "" }

fn suggestion(pick: advice.Pick) -> Suggestion {
  goal: Text = match pick.goal {
    :one_year_in(years) => "in at most 1 year in {years}"
    :never_dry => "never"
  }

  chosen = pick.chosen else return Suggestion { goal, size: "none" }
  Suggestion { goal, size: "{chosen.tank.with_commas()} L", dry_time: dry_time(chosen) }
}

// One drought can be many spells, so the longest alone would make it look short.
fn dry_time(shortage: Shortage) -> Text {
  longest = shortage.longest else return ""
  "  ({duration(shortage.dry_hours)} in all, longest {duration(longest.hours())})"
}

fn cautions(averaged: Totals, holding: Holding, whole_years: Size) -> Text {
  var lines = ""
  if averages.uses_more_than_it_catches(averaged, holding) {
    lines.add("Careful: you use more than the roof catches, so any tank runs dry in the end.\n")
    lines.add("A big one only lasts because it starts full. Add roof, or use less.\n")
  }

  if whole_years < years_to_trust {
    lines.add("Careful: under {years_to_trust} years of rainfall can easily miss a bad drought.\n")
  }

  lines
}
