// What each figure in a Shortage means, in terms of the plain simulation's dry hours. None of this
// runs. Both the sweep and the plain way of measuring are proved to give these figures.
part proofs/figures

import ./calendar { YearCuts, years_are_in_order }
import ./plain { is_dry }
import ./units { Change, Litres, Shortage, Volume, volume_of }

// There's a shortage for each of the tanks, with that tank's figures.
pub spec fn are_right(
  shortages: [Shortage],
  tanks: [Litres],
  changes: [Change],
  years: YearCuts,
) -> Bool {
  shortages.size == tanks.size and every at, shortage in shortages {
    shortage.tank == tanks[at] and is_right(shortage, changes, years)
  }
}

pub spec fn is_right(shortage: Shortage, changes: [Change], years: YearCuts) -> Bool {
  capacity = volume_of(shortage.tank)

  // A record has no more years than hours.
  Figures.of(shortage) == figures_after(changes, capacity, changes.size)
    and shortage.dry_years == dry_years(changes, capacity, years, changes.size)
}

// A tank's dry hours and spells. With no spell, they're all 0.
pub spec data Figures {
  hours: Int = 0,
  spells: Int = 0,
  longest_start: Int = 0,
  longest_hours: Int = 0,
}

pub spec fn Figures.of(shortage: Shortage) -> Figures {
  Figures {
    hours: shortage.dry_hours,
    spells: shortage.dry_spells,
    longest_start: if shortage.longest is some(spell) { spell.start } else { 0 },
    longest_hours: if shortage.longest is some(spell) { spell.end - spell.start } else { 0 },
  }
}

// The figures for the record's first hours.
pub spec fn figures_after(changes: [Change], capacity: Volume, hours: Int) -> Figures {
  claim result.longest_hours > 0 or result == Figures {}

  if hours <= 0 { return Figures {} }
  before = figures_after(changes, capacity, hours - 1)
  streak = dry_streak(changes, capacity, hours)
  if streak == 0 { return before }
  Figures {
    hours: before.hours + 1,
    spells: before.spells + Int(streak == 1),
    longest_start: if streak > before.longest_hours {
      hours - streak
    } else {
      before.longest_start
    },
    longest_hours: max(streak, before.longest_hours),
  }
}

// How many dry hours in a row come just before hour `end`.
pub spec fn dry_streak(changes: [Change], capacity: Volume, end: Int) -> Int {
  claim result >= 0

  if end > 0 and is_dry(changes, capacity, end - 1) {
    dry_streak(changes, capacity, end - 1) + 1
  } else {
    0
  }
}

// How many of the record's first `count` years have a dry hour.
pub spec fn dry_years(changes: [Change], capacity: Volume, years: YearCuts, count: Int) -> Int {
  if count <= 0 { return 0 }
  dry_years(changes, capacity, years, count - 1)
    + Int(is_ever_dry(changes, capacity, years.start(count - 1), years.start(count)))
}

pub spec fn is_ever_dry(changes: [Change], capacity: Volume, start: Int, end: Int) -> Bool {
  any hour in start..end { is_dry(changes, capacity, hour) }
}

pub spec fn is_always_dry(changes: [Change], capacity: Volume, start: Int, end: Int) -> Bool {
  every hour in start..end { is_dry(changes, capacity, hour) }
}

// The tank really is dry all through the spell that's called its longest.
pub proof fn the_longest_spell_is_dry(changes: [Change], capacity: Volume, hours: Int) {
  require hours >= 0

  spec found = figures_after(changes, capacity, hours)
  spec end = found.longest_start + found.longest_hours
  claim 0 <= found.longest_start and end <= hours
  claim is_always_dry(changes, capacity, found.longest_start, end)

  if hours > 0 {
    the_longest_spell_is_dry(changes, capacity, hours - 1)
    a_streak_is_dry(changes, capacity, hours)
  }
}

// Nobody goes without water for longer than that spell, or for as long before it.
pub proof fn no_spell_is_longer(
  changes: [Change],
  capacity: Volume,
  hours: Int,
  start: Int,
  end: Int,
) {
  require 0 <= start < end <= hours, is_always_dry(changes, capacity, start, end)
  decreases hours

  spec found = figures_after(changes, capacity, hours)
  claim end - start <= found.longest_hours
  claim if end - start == found.longest_hours { found.longest_start <= start }

  if end < hours {
    no_spell_is_longer(changes, capacity, hours - 1, start, end)
  } else {
    streak_grows(changes, capacity, start, end)
  }
}

// Every dry hour is counted once.
pub proof fn hours_are_the_plain_count(changes: [Change], capacity: Volume, hours: Int) {
  require 0 <= hours <= changes.size
  claim figures_after(changes, capacity, hours).hours == plain.dry_hours(changes[..hours], capacity)

  if hours > 0 { hours_are_the_plain_count(changes, capacity, hours - 1) }
}

// A tank that's suggested as never dry has no dry hour at all.
pub proof fn every_dry_hour_is_in_a_dry_year(
  shortage: Shortage,
  changes: [Change],
  years: YearCuts,
) {
  require is_right(shortage, changes, years), shortage.dry_years == 0
  claim shortage.dry_hours == 0

  years_cover_the_hours(changes, volume_of(shortage.tank), years, changes.size)
  over_met_hours(changes, volume_of(shortage.tank), 0, changes.size)
}

// Paying for a bigger tank never buys more dry hours, years or spells, or a longer spell.
pub proof fn bigger_is_never_worse(
  small: Shortage,
  big: Shortage,
  changes: [Change],
  years: YearCuts,
) {
  require small.tank <= big.tank, is_right(small, changes, years), is_right(big, changes, years)
  claim big.dry_hours <= small.dry_hours and big.dry_years <= small.dry_years
  claim big.dry_spells <= small.dry_spells
  claim Figures.of(big).longest_hours <= Figures.of(small).longest_hours

  figures_fall_with_size(changes, volume_of(small.tank), volume_of(big.tank), changes.size)
  years_fall_with_size(changes, volume_of(small.tank), volume_of(big.tank), years, changes.size)
}
