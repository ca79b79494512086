// Measures how often, and for how long, each size of tank runs dry.
import ./calendar { Year, Years }
import ./draws { Draws }
import ./holding { Holding }
import ./plain
import ./rainfall { Record }
import ./sweep { Shortages, Sweep }
import ./units { Change, Hours, Litres, Shortage, Shower, Spell, volume_of }

// Measures tanks that start full, as a record's showers arrive.
pub type Survey {
  draws: Draws?,  // none if no water is used
  sweep: Sweep,
}

pub fn Survey.new(holding: Holding, years: Years, tanks: [Litres]) -> Survey {
  require tanks.is_sorted()

  largest = volume_of(tanks.last() else 0)
  draws: Draws? = if holding.daily_use > 0 { Draws.new(holding, largest) } else { none }
  Survey { draws, sweep: Sweep.new(holding, years, tanks) }
}

pub fn Survey.add(edit self, showers: [Shower]) {
  edit draws = @draws else return
  draws.add(showers)
  draws.pass_on(ready => @sweep.add(ready))
}

// Ends the record, after this many hours.
pub fn Survey.finish(take self, hours: Hours) -> Shortages {
  if edit @draws is some(draws) {
    draws.finish(hours)
    draws.pass_on(ready => @sweep.add(ready))
  }

  (take @sweep).finish()
}

// Returns the shortage of each of these tanks.
pub fn measure(record: Record, holding: Holding, tanks: [Litres]) -> List<Shortage> {
  require tanks.is_sorted()
  tested claim result
    == plain_measure(holding.changes(record.hourly()), record.period.years(), tanks)

  var survey = Survey.new(holding, :from(record.period.start.date), tanks)
  survey.add(record.showers)
  survey.finish(Hours(record.period.hours)).list()
}

// The plain way to measure tanks, which simulates every hour of each.
pub fn plain_measure(changes: [Change], years: [Year], tanks: [Litres]) -> List<Shortage> {
  tanks.map(tank => summarize(tank, plain.dry_spells(changes, volume_of(tank)), years))
}

// The spells have to be in order.
fn summarize(tank: Litres, spells: [Spell], years: [Year]) -> Shortage {
  claim result.dry_hours == spells.sum(spell => spell.hours())

  Shortage {
    tank,
    dry_hours: spells.sum(spell => spell.hours()),
    dry_spells: spells.size,
    dry_years: years.count(year => has_dry_hour(year, spells)),
    longest: spells.max_by(spell => spell.hours()),
  }
}

fn has_dry_hour(year: Year, spells: [Spell]) -> Bool {
  finished_before = spells.partition_point(spell => spell.end <= year.start)
  spells.get(finished_before) is some(spell) and spell.start < year.end
}

// Returns the smallest tank that ran dry in no more than that many years.
pub fn smallest_tank(shortages: [Shortage], max_dry_years: Size) -> Shortage? {
  claim (result is none) == shortages.all(each => each.dry_years > max_dry_years)
  claim if result is some(chosen) { shortages.has(chosen) and chosen.dry_years <= max_dry_years }
  claim if result is some(chosen) {
    every other in shortages {
      if other.tank < chosen.tank { other.dry_years > max_dry_years }
    }
  }

  shortages.filter(each => each.dry_years <= max_dry_years).min_by(each => each.tank)
}
