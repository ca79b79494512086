// Measures how often, and for how long, each size of tank runs dry.
part proofs/shortage

import ./calendar { Year, Years }
import ./draws { Draws }
import ./figures { Figures, are_right, figures_after, is_ever_dry, is_right }
import ./holding { Holding }
import ./plain
import ./rainfall { Record }
import ./sweep { Shortages, Sweep }
import ./units { Change, Hours, Litres, Shortage, Shower, Spell, Volume, volume_of }

// Measures tanks that start full, as a record's showers arrive.
pub type Survey {
  draws: Draws?,  // none if no water is used
  sweep: Sweep,
}
  claim if @draws is some(draws) { draws.is_sound() }

pub fn Survey.new(holding: Holding, years: Years, tanks: [Litres]) -> Survey {
  require tanks.is_sorted()

  largest = volume_of(tanks.last() else 0)
  draws: Draws? = if holding.daily_use > 0 { Draws.new(holding, largest) } else { none }
  Survey { draws, sweep: Sweep.new(holding, years, tanks) }
}

pub fn Survey.add(edit self, showers: [Shower]) {
  edit draws = @draws else return
  draws.add(showers)
  @sweep.add(draws.whole_runs())
}

// Ends the record, after this many hours.
pub fn Survey.finish(take self, hours: Hours) -> Shortages {
  if take @draws is some(draws) { @sweep.add(draws.finish(hours)) }

  (take @sweep).finish()
}

// Returns the shortage of each of these tanks.
pub fn measure(record: Record, holding: Holding, tanks: [Litres]) -> List<Shortage> {
  require tanks.is_sorted()
  tested claim result
    == plain_measure(holding.changes(record.hourly()), record.period.years(), tanks)

  var survey = Survey.new(holding, :from(record.period.start.date), tanks)
  survey.add(record.showers)
  survey.finish(Hours(record.period.hours)).list()
}

// The plain way to measure tanks, which simulates every hour of each.
pub fn plain_measure(changes: [Change], years: [Year], tanks: [Litres]) -> List<Shortage> {
  claim every cuts: Years {
    if cuts.are_listed(years, changes.size) { are_right(result, tanks, changes, cuts) }
  }

  tanks.map(tank => plain_shortage(changes, years, tank))
}

fn plain_shortage(changes: [Change], years: [Year], tank: Litres) -> Shortage {
  claim result.tank == tank and result.dry_hours == plain.dry_hours(changes, volume_of(tank))
  claim every cuts: Years {
    if cuts.are_listed(years, changes.size) { is_right(result, changes, cuts) }
  }

  capacity = volume_of(tank)
  spells = plain.dry_spells(changes, capacity)
  proof spells_give_the_figures(spells, changes, capacity, changes.size)
  proof spells_have_the_dry_hours(spells, changes, capacity, changes.size)
  prove every cuts: Years {
    if cuts.are_listed(years, changes.size) {
      years.count(year => overlaps(year, spells))
        == figures.dry_years(changes, capacity, cuts, changes.size)
    }
  } by {
    spells_give_the_years(spells, changes, capacity, cuts, years)
    figures.enough_years(changes, capacity, cuts, years.size)
  }

  Shortage {
    tank,
    dry_hours: spells.sum(spell => spell.hours()),
    dry_spells: spells.size,
    dry_years: years.count(year => has_dry_hour(year, spells)),
    longest: spells.max_by(spell => spell.hours()),
  }
}

fn has_dry_hour(year: Year, spells: [Spell]) -> Bool {
  claim if are_apart(spells) { result == overlaps(year, spells) }

  finished_before = spells.partition_point(spell => spell.end <= year.start)
  spells.get(finished_before) is some(spell) and spell.start < year.end
}

// Returns the smallest tank that ran dry in no more than that many years.
pub fn smallest_tank(shortages: [Shortage], max_dry_years: Size) -> Shortage? {
  claim (result is none) == shortages.all(each => each.dry_years > max_dry_years)
  claim if result is some(chosen) { shortages.has(chosen) and chosen.dry_years <= max_dry_years }
  claim if result is some(chosen) {
    every other in shortages {
      if other.tank < chosen.tank { other.dry_years > max_dry_years }
    }
  }

  shortages.filter(each => each.dry_years <= max_dry_years).min_by(each => each.tank)
}
