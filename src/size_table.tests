import random
import unicode
import ./samples { dry_in, hour }

fn from_2001(hours: Size) -> Period { Period { start: hour("2001-01-01T00:00"), hours } }

test "the table stops at the first tank that never ran dry" {
  shortages = [dry_in(500, 40), dry_in(1000, 1), dry_in(1500, 0), dry_in(2000, 0)]
  expect text(from_2001(100), shortages) == """
       Tank  Dry years  Spells   Longest        From  Dry hours
      500 L         40      40  1 d  6 h  2001-01-03      1,200  ################
    1,000 L          1       1  1 d  6 h  2001-01-03         30  #
    1,500 L          0       0         -           -          0
    No bigger tank ran dry either.

    """
}

// The plain way to make the table, from a list of cells.
fn plain_table(period: Period, shortages: [Shortage]) -> Text {
  listed = min(shortages.count(each => each.dry_hours > 0) + 1, shortages.size)
  most_hours = shortages.first()?.dry_hours else 0
  var rows: List<List<Text>> = [["Tank", "Dry years", "Spells", "Longest", "From", "Dry hours"]]
  for each in shortages[..listed] {
    rows.push([
      "{each.tank.with_commas()} L",
      each.dry_years.with_commas(),
      each.dry_spells.with_commas(),
      each.longest.map(spell => plain_duration(spell.hours())) else "-",
      each.longest.map(spell => period.hour(spell.start).date.text()) else "-",
      each.dry_hours.with_commas(),
      bar(each.dry_hours, most_hours),
    ])
  }

  var table = unicode.format_table(rows, [:right, :right, :right, :right, :right, :right])
  if listed < shortages.size { table.add("No bigger tank ran dry either.\n") }
  table
}

fn plain_duration(hours: Size) -> Text {
  if hours < 24 {
    "{hours} h"
  } else {
    "{(hours / 24).with_commas()} d {"{hours % 24}".pad_start(2)} h"
  }
}

fn bar(hours: Size, most_hours: Size) -> Text {
  if hours == 0 { "" } else { "#".repeat((bar_width * hours).ceil_div(most_hours)) }
}

test "the table is as a list of cells would make it" (seed: Int) {
  var rng = random.new(seed), shortages = List<Shortage>(), tank = 0
  period = from_2001(20_000_000)
  var hours = 10.pow(rng.below(8))
  for _ in 0..rng.below(7) {
    tank += rng.below(10.pow(rng.below(6)))
    hours = rng.between(0, hours)
    start = rng.below(10_000_000)
    shortages.push(Shortage {
      tank,
      dry_hours: hours,
      dry_spells: rng.between(0, hours),
      dry_years: rng.between(0, hours),
      longest: if hours > 0 { Spell { start, end: start + rng.between(1, hours) } } else { none },
    })
  }

  expect text(period, shortages) == plain_table(period, shortages)
}
