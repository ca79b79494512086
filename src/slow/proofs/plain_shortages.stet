part of plain_shortages

spec fn are_apart(spells: [Spell]) -> Bool {
  every later in 0..spells.size {
    every earlier in 0..later { spells[earlier].end <= spells[later].start }
  }
}

spec fn overlaps(year: Year, spells: [Spell]) -> Bool {
  any spell in spells { spell.start < year.end and year.start < spell.end }
}

proof fn spells_give_the_figures(spells: [Spell], changes: [Change], capacity: Volume, end: Int) {
  require end >= 0, plain.are_the_spells(spells, changes, capacity, end)

  spec found = figures_after(changes, capacity, end)
  claim found.hours == spells.sum(spell => spell.hours()) and found.spells == spells.size
  claim if spells.is_empty() {
    found == Figures {}
  } else {
    any spell in spells {
      spell.start == found.longest_start and spell.hours() == found.longest_hours
    }
  }

  claim every spell in spells {
    spell.hours() < found.longest_hours
      or (spell.hours() == found.longest_hours and spell.start >= found.longest_start)
  }

  if spells.last() is some(last) {
    spells_give_the_figures(spells[..spells.size - 1], changes, capacity, last.start)
    figures.the_longest_spell_is_dry(changes, capacity, last.start)
    figures.over_a_spell(changes, capacity, last.start, last.end)
    figures.over_met_hours(changes, capacity, last.end, end)
  } else {
    figures.over_met_hours(changes, capacity, 0, end)
  }
}

proof fn spells_have_the_dry_hours(spells: [Spell], changes: [Change], capacity: Volume, end: Int) {
  require plain.are_the_spells(spells, changes, capacity, end)
  claim are_apart(spells)
  claim every spell in spells {
    spell.end <= end and figures.is_always_dry(changes, capacity, spell.start, spell.end)
  }

  claim every hour in 0..end {
    if plain.is_dry(changes, capacity, hour) {
      any spell in spells { spell.start <= hour < spell.end }
    }
  }

  if spells.last() is some(last) {
    spells_have_the_dry_hours(spells[..spells.size - 1], changes, capacity, last.start)
  }
}

proof fn spells_give_the_years(
  spells: [Spell],
  changes: [Change],
  capacity: Volume,
  cuts: YearCuts,
  years: [Year],
) {
  require plain.are_the_spells(spells, changes, capacity, changes.size)
  require cuts.are_listed(years, cuts.start(years.size))
  claim years.count(year => overlaps(year, spells))
    == figures.dry_years(changes, capacity, cuts, years.size)

  if years.last() is some(last) {
    spells_give_the_years(spells, changes, capacity, cuts, years[..years.size - 1])
    spells_have_the_dry_hours(spells, changes, capacity, changes.size)
    prove every spell in spells {
      if spell.start < last.end and last.start < spell.end {
        plain.is_dry(changes, capacity, max(spell.start, last.start))
      }
    }
  }
}
