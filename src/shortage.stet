// Measures how often, and for how long, each size of tank runs dry.
part proofs/shortage

import ./calendar { Hour, Year, Years }
import ./draws { Draws, History, end_before }
import ./figures { Figures, are_right, figures_after, is_ever_dry, is_right }
import ./holding { Holding }
import ./plain
import ./rainfall { Record }
import ./sweep { Shortages, Sweep, findings_stay }
import ./units {
  Change, Hours, Litres, Shortage, Shower, Spell, Volume, hourly_rain_adds_up, volume_of,
}

// Measures tanks that start full, as a record's showers arrive.
pub type Survey {
  draws: Draws,
  sweep: Sweep,

  // All that it has been given.
  pub readonly holding: ProofOnly<Holding>,
  pub readonly start: ProofOnly<Hour>,
  pub readonly years: ProofOnly<Years>,
  pub readonly tanks: ProofOnly<List<Litres>>,
  pub readonly showers: ProofOnly<List<Shower>> = proof_only([]),
}
  claim @sweep.years == @years and @sweep.sizes == @tanks.map(tank => volume_of(tank))
  claim @draws.is_sound() and @draws.showers == @showers
  claim @draws.history().holding == @holding and @draws.history().start == @start
  claim @sweep.has_followed(@draws.history(), @draws.ready_to)

pub fn Survey.new(holding: Holding, start: Hour, years: Years, tanks: [Litres]) -> Survey {
  require tanks.is_sorted()
  claim result.holding == holding and result.start == start and result.years == years
  claim result.tanks == tanks and result.showers.is_empty()

  draws = Draws.new(holding, start, volume_of(tanks.last() else 0))
  Survey {
    sweep: Sweep.new(years, tanks, proof_only(draws.history())),
    draws,
    holding: proof_only(holding),
    start: proof_only(start),
    years: proof_only(years),
    tanks: proof_only(tanks),
  }
}

// Takes the record's next showers, in order.
pub fn Survey.add(edit self, showers: [Shower]) {
  claim @showers == old @showers + showers
  claim @holding == old @holding
    and @start == old @start
    and @years == old @years
    and @tanks == old @tanks

  @showers = proof_only(@showers + showers)
  edit draws = @draws
  spec (before, from) = (draws.history(), draws.ready_to)
  draws.add(showers)  // allow(slow-guard): checking their order is one pass over the new showers.
  proof findings_stay(@sweep, before, draws.history(), from)
  @sweep.add(draws.whole_runs(), proof_only(draws.history()), proof_only(from))
}

// Ends the record, after this many hours.
pub fn Survey.finish(take self, hours: Hours) -> Shortages {
  spec changes = (old @holding).changes_from(old @start, old @showers, hours)

  // Every tank has the plain simulation's figures, however the showers were cut into pieces.
  claim result.count() == @tanks.size
  claim every at, tank in @tanks {
    result.get(at).tank == tank and is_right(result.get(at), changes, @years)
  }

  // A bigger tank never spends more hours dry than a smaller one.
  claim every big in 0..@tanks.size {
    every small in 0..@tanks.size {
      if @tanks[small] <= @tanks[big] { result.get(big).dry_hours <= result.get(small).dry_hours }
    }
  }

  prove every big in @tanks {
    every small in @tanks {
      if small <= big {
        figures_after(changes, volume_of(big), hours).hours
          <= figures_after(changes, volume_of(small), hours).hours
      }
    }
  } by {
    figures.figures_fall_with_size(changes, volume_of(small), volume_of(big), hours)
  }

  Survey { draws, sweep, .. } = take self
  var swept = sweep
  spec (history, from) = (History { ..draws.history(), changes }, draws.ready_to)
  spec before = draws.history()
  last = draws.finish(hours)
  proof findings_stay(swept, before, history, from)
  swept.add(last, proof_only(history), proof_only(from))
  swept.finish(proof_only(history), proof_only(end_before(last, last.size, from)))
}

// Returns the shortage of each of these tanks. It feeds a Survey piece by piece, as main does.
pub fn measure(
  record: Record,
  holding: Holding,
  tanks: [Litres],
  pieces: [Size] = [],
) -> List<Shortage> {
  require tanks.is_sorted()
  claim if plain_measure_record(record, holding, tanks) returns expected { result == expected }

  years = Years.from(record.period.start.date)
  var survey = Survey.new(holding, record.period.start, years, tanks), at: Size = 0
  for size in pieces {
    invariant at <= record.showers.size and survey.showers == record.showers[..at]

    piece = record.showers[at..].first_items(size)
    survey.add(piece)
    at += piece.size
  }

  survey.add(record.showers[at..])
  shortages = survey.finish(Hours(record.period.hours)).list()

  shortages
}

fn plain_measure_record(record: Record, holding: Holding, tanks: [Litres]) -> List<Shortage> {
  spec all = holding.changes_from(record.period.start, record.showers, record.period.hours)
  claim are_right(result, tanks, all, :from(record.period.start.date))

  hourly = record.hourly()
  proof hourly_rain_adds_up(record.showers, hourly)
  changes = holding.changes(record.period.start, hourly)
  prove changes == all
  plain_measure(changes, record.period.years(), tanks)
}

// The plain way to measure tanks, which simulates every hour of each.
pub fn plain_measure(changes: [Change], years: [Year], tanks: [Litres]) -> List<Shortage> {
  claim every cuts: Years {
    if cuts.are_listed(years, changes.size) { are_right(result, tanks, changes, cuts) }
  }

  tanks.map(tank => plain_shortage(changes, years, tank))
}

fn plain_shortage(changes: [Change], years: [Year], tank: Litres) -> Shortage {
  claim result.tank == tank and result.dry_hours == plain.dry_hours(changes, volume_of(tank))
  claim every cuts: Years {
    if cuts.are_listed(years, changes.size) { is_right(result, changes, cuts) }
  }

  capacity = volume_of(tank)
  spells = plain.dry_spells(changes, capacity)
  proof spells_give_the_figures(spells, changes, capacity, changes.size)
  proof spells_have_the_dry_hours(spells, changes, capacity, changes.size)
  prove every cuts: Years {
    if cuts.are_listed(years, changes.size) {
      years.count(year => overlaps(year, spells))
        == figures.dry_years(changes, capacity, cuts, changes.size)
    }
  } by {
    spells_give_the_years(spells, changes, capacity, cuts, years)
    figures.enough_years(changes, capacity, cuts, years.size)
  }

  Shortage {
    tank,
    dry_hours: spells.sum(spell => spell.hours()),
    dry_spells: spells.size,
    dry_years: years.count(year => has_dry_hour(year, spells)),
    longest: spells.max_by(spell => spell.hours()),
  }
}

fn has_dry_hour(year: Year, spells: [Spell]) -> Bool {
  claim if are_apart(spells) { result == overlaps(year, spells) }

  finished_before = spells.partition_point(spell => spell.end <= year.start)
  spells.get(finished_before) is some(spell) and spell.start < year.end
}
