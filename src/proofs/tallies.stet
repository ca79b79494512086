// What the tallies say about each tank. Tanks are numbered from the smallest, and one's figures are
// spread over the tallies for more dry tanks than its number.
part of sweep

spec fn Tally.figures(self) -> Figures {
  Figures {
    hours: @hours,
    spells: @spells,
    longest_start: @longest_start,
    longest_hours: @longest_hours,
  }
}

spec fn tallied(tallies: [Tally], tank: Int) -> Figures {
  opaque

  decreases tallies.size - tank

  if tank < 0 or tank + 1 >= tallies.size { return Figures {} }
  own = tallies[tank + 1].figures()
  if tank + 2 == tallies.size { return own }
  more = tallied(tallies, tank + 1)
  is_beaten = more.longest_hours > own.longest_hours
    or (more.longest_hours == own.longest_hours and more.longest_start < own.longest_start)
  longest = if is_beaten { more } else { own }
  Figures { ..longest, hours: own.hours + more.hours, spells: own.spells + more.spells }
}

spec fn tallied_years(tallies: [Tally], tank: Int) -> Int {
  opaque

  decreases tallies.size - tank

  if tank < 0 or tank + 1 >= tallies.size { return 0 }
  tallies[tank + 1].years + tallied_years(tallies, tank + 1)
}

// What the tallies will say when the run ends, unless this tank is yet to become dry in it.
spec fn Run.figures(self, tallies: [Tally], tank: Int) -> Figures {
  so_far = tallied(tallies, tank)
  if tank >= @dry { return so_far }
  Figures { ..so_far, hours: so_far.hours + @end - @since, spells: so_far.spells + 1 }
}

// No tallied spell starts later than `since`, and the dry tanks' spell is among them.
spec fn Run.is_in_step(self, tallies: [Tally]) -> Bool {
  0 <= @dry < tallies.size
    and all_start_by(tallies, @since)
    and (@dry == 0 or tallies[@dry].longest_hours >= @end - @since)
}

spec fn all_start_by(tallies: [Tally], hour: Int) -> Bool {
  every tally in tallies { tally.longest_start <= hour }
}

spec fn same_tanks_and_years(before: [Tally], after: [Tally]) -> Bool {
  before.size == after.size
    and (every at in 0..after.size { after[at].next_volume == before[at].next_volume })
    and every tank in 0..after.size - 1 {
      tallied_years(after, tank) == tallied_years(before, tank)
    }
}

// Only the tally at `dry` has changed, and if it has a new spell, that's longer and starts last.
spec fn is_an_edit(before: [Tally], after: [Tally], dry: Int) -> Bool {
  if dry < 0 or dry >= before.size or before.size != after.size { return false }
  (was, now) = (before[dry], after[dry])
  (every at in 0..after.size { at == dry or after[at] == before[at] })
    and if now.longest_hours > was.longest_hours {
      all_start_by(before, now.longest_start)
    } else {
      now.longest_hours == was.longest_hours and now.longest_start == was.longest_start
    }
}

spec fn edit_reaches(before: [Tally], after: [Tally], dry: Int, tank: Int) -> Bool {
  require 0 <= dry < before.size, before.size == after.size

  (was, now, so_far) = (before[dry], after[dry], tallied(before, tank))
  if tank >= dry { return tallied(after, tank) == so_far }
  is_longer = now.longest_hours > max(was.longest_hours, so_far.longest_hours)
  longest = if is_longer { now.figures() } else { so_far }
  tallied(after, tank) == Figures {
    ..longest,
    hours: so_far.hours + now.hours - was.hours,
    spells: so_far.spells + now.spells - was.spells,
  }
}

// An edit to the tally for some number of dry tanks reaches just those tanks' figures.
proof fn after_an_edit(before: [Tally], after: [Tally], dry: Int) {
  require is_an_edit(before, after, dry)
  claim every tank in 0..after.size - 1 { edit_reaches(before, after, dry, tank) }
  claim every tank in 0..after.size - 1 {
    tallied_years(after, tank) - tallied_years(before, tank)
      == if tank < dry { after[dry].years - before[dry].years } else { 0 }
  }

  prove every tank in 0..after.size - 1 { edit_reaches(before, after, dry, tank) } by {
    one_tank_after_an_edit(before, after, dry, tank)
  }
}

proof fn one_tank_after_an_edit(before: [Tally], after: [Tally], dry: Int, tank: Int) {
  require is_an_edit(before, after, dry), 0 <= tank < after.size - 1
  decreases after.size - tank
  claim edit_reaches(before, after, dry, tank)

  if tank + 2 < after.size {
    one_tank_after_an_edit(before, after, dry, tank + 1)
    longest_is_the_most(before, tank + 1, after[dry].longest_start)
  }
}

proof fn years_after_an_edit(before: [Tally], after: [Tally], dry: Int, from: Int) {
  require is_an_edit(before, after, dry), 0 <= from < after.size
  decreases after.size - from
  claim every tank in from..after.size {
    tallied_years(after, tank) - tallied_years(before, tank)
      == if tank < dry { after[dry].years - before[dry].years } else { 0 }
  }

  if from + 1 < after.size { years_after_an_edit(before, after, dry, from + 1) }
}

proof fn longest_is_the_most(tallies: [Tally], tank: Int, hour: Int) {
  require 0 <= tank < tallies.size - 1
  decreases tallies.size - tank
  claim every at in tank + 1..tallies.size {
    tallies[at].longest_hours <= tallied(tallies, tank).longest_hours
  }

  claim if all_start_by(tallies, hour) { tallied(tallies, tank).longest_start <= hour }

  if tank + 2 < tallies.size { longest_is_the_most(tallies, tank + 1, hour) }
}

// Each tank that has become dry gets one more spell, to the end of the run.
spec fn has_new_spells(was: Run, run: Run, before: [Tally], after: [Tally]) -> Bool {
  every tank in 0..after.size - 1 {
    so_far = was.figures(before, tank)
    run.figures(after, tank)
      == if was.dry <= tank < run.dry { so_far.with_spell(run.since, run.end) } else { so_far }
  }
}

// The two edits of `Run.reach`.
proof fn spells_are_tallied(was: Run, run: Run, before: [Tally], counted: [Tally], after: [Tally]) {
  require was.is_in_step(before),
    was.dry <= run.dry,
    was.since <= run.since < run.end,
    was.end == run.end
  require is_an_edit(before, counted, was.dry), is_an_edit(counted, after, run.dry)
  require counted[was.dry] == Tally { ..before[was.dry], hours: counted[was.dry].hours }
  require counted[was.dry].hours == before[was.dry].hours + run.since - was.since

  spec now = after[run.dry]

  require now == Tally {
    ..counted[run.dry],
    longest_start: now.longest_start,
    longest_hours: now.longest_hours,
  }

  require now.longest_hours == max(counted[run.dry].longest_hours, run.end - run.since)
  require now == counted[run.dry] or now.longest_start == run.since

  claim run.is_in_step(after) and same_tanks_and_years(before, after)
  claim has_new_spells(was, run, before, after)

  after_an_edit(before, counted, was.dry)
  after_an_edit(counted, after, run.dry)
  prove every tank in 0..run.dry {
    longest = tallied(counted, tank).longest_hours
    longest >= counted[run.dry].longest_hours
      and (tank >= was.dry or longest >= run.end - run.since)
  } by {
    longest_is_the_most(counted, tank, run.since)
  }
}
