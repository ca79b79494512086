// The plain way to measure tanks, which simulates every hour of each. The program never runs this.
// It's a check on shortage.Survey, so the two must share no logic.
part proofs/plain_shortages

import ../calendar { Year, YearCuts }
import ../figures { Figures, are_right, figures_after, is_right }
import ../holding { Holding }
import ../plain
import ../rainfall { Record }
import ../units { Change, Litres, Shortage, Spell, Volume, hourly_rain_adds_up, volume_of }
import ./hourly { changes_of, rain_of }

pub fn plain_measure_record(record: Record, holding: Holding, tanks: [Litres]) -> List<Shortage> {
  spec all = holding.changes_from(record.period.start, record.showers, record.period.hours)
  claim are_right(result, tanks, all, :from(record.period.start.date))

  rain = rain_of(record)
  proof hourly_rain_adds_up(record.showers, rain)
  changes = changes_of(holding, record.period.start, rain)
  prove changes == all
  plain_measure(changes, record.period.years(), tanks)
}

pub fn plain_measure(changes: [Change], years: [Year], tanks: [Litres]) -> List<Shortage> {
  claim every cuts: YearCuts {
    if cuts.are_listed(years, changes.size) { are_right(result, tanks, changes, cuts) }
  }

  tanks.map(tank => plain_shortage(changes, years, tank))
}

fn plain_shortage(changes: [Change], years: [Year], tank: Litres) -> Shortage {
  claim result.tank == tank and result.dry_hours == plain.dry_hours(changes, volume_of(tank))
  claim every cuts: YearCuts {
    if cuts.are_listed(years, changes.size) { is_right(result, changes, cuts) }
  }

  capacity = volume_of(tank)
  spells = plain.dry_spells(changes, capacity)
  proof spells_give_the_figures(spells, changes, capacity, changes.size)
  proof spells_have_the_dry_hours(spells, changes, capacity, changes.size)
  prove every cuts: YearCuts {
    if cuts.are_listed(years, changes.size) {
      years.count(year => overlaps(year, spells))
        == figures.dry_years(changes, capacity, cuts, changes.size)
    }
  } by {
    spells_give_the_years(spells, changes, capacity, cuts, years)
    figures.enough_years(changes, capacity, cuts, years.size)
  }

  Shortage {
    tank,
    dry_hours: spells.sum(spell => spell.hours()),
    dry_spells: spells.size,
    dry_years: years.count(year => has_dry_hour(year, spells)),
    longest: spells.max_by(spell => spell.hours()),
  }
}

fn has_dry_hour(year: Year, spells: [Spell]) -> Bool {
  claim if are_apart(spells) { result == overlaps(year, spells) }

  finished_before = spells.partition_point(spell => spell.end <= year.start)
  spells.get(finished_before) is some(spell) and spell.start < year.end
}
