part of figures

// The figures after one more spell.
pub spec fn Figures.with_spell(self, start: Int, end: Int) -> Figures {
  Figures {
    hours: @hours + end - start,
    spells: @spells + 1,
    longest_start: if end - start > @longest_hours { start } else { @longest_start },
    longest_hours: max(end - start, @longest_hours),
  }
}

pub proof fn over_met_hours(changes: [Change], capacity: Volume, start: Int, end: Int) {
  require 0 <= start <= end, not is_ever_dry(changes, capacity, start, end)
  decreases end
  claim figures_after(changes, capacity, end) == figures_after(changes, capacity, start)

  if start < end { over_met_hours(changes, capacity, start, end - 1) }
}

pub proof fn over_a_spell(changes: [Change], capacity: Volume, start: Int, end: Int) {
  require 0 <= start < end, is_always_dry(changes, capacity, start, end)
  require not is_dry(changes, capacity, start - 1)
  decreases end
  claim figures_after(changes, capacity, end)
    == figures_after(changes, capacity, start).with_spell(start, end)

  streak_grows(changes, capacity, start, end)
  if start < end - 1 { over_a_spell(changes, capacity, start, end - 1) }
}

pub proof fn over_met_years(
  changes: [Change],
  capacity: Volume,
  years: YearCuts,
  from: Int,
  to: Int,
) {
  require 0 <= from <= to, not is_ever_dry(changes, capacity, years.start(from), changes.size)
  decreases to
  claim dry_years(changes, capacity, years, to) == dry_years(changes, capacity, years, from)

  if from < to {
    over_met_years(changes, capacity, years, from, to - 1)
    years_are_in_order(years, from, to - 1)
  }
}

// Counting can stop at any year after the last dry hour.
pub proof fn enough_years(changes: [Change], capacity: Volume, years: YearCuts, count: Int) {
  require count >= 0, not is_ever_dry(changes, capacity, years.start(count), changes.size)
  claim dry_years(changes, capacity, years, count)
    == dry_years(changes, capacity, years, changes.size)

  over_met_years(changes, capacity, years, min(count, changes.size), max(count, changes.size))
}

proof fn streak_grows(changes: [Change], capacity: Volume, start: Int, end: Int) {
  require 0 <= start <= end, is_always_dry(changes, capacity, start, end)
  decreases end
  claim dry_streak(changes, capacity, end) == dry_streak(changes, capacity, start) + end - start

  if start < end { streak_grows(changes, capacity, start, end - 1) }
}

proof fn a_streak_is_dry(changes: [Change], capacity: Volume, end: Int) {
  require end >= 0

  spec start = end - dry_streak(changes, capacity, end)
  claim start >= 0 and is_always_dry(changes, capacity, start, end)

  if end > 0 { a_streak_is_dry(changes, capacity, end - 1) }
}

pub proof fn figures_fall_with_size(changes: [Change], small: Volume, big: Volume, hours: Int) {
  require small <= big, hours >= 0
  claim dry_streak(changes, big, hours) <= dry_streak(changes, small, hours)
  claim figures_after(changes, big, hours).hours <= figures_after(changes, small, hours).hours
  claim figures_after(changes, big, hours).longest_hours
    <= figures_after(changes, small, hours).longest_hours

  // While only the small tank is dry, it's a spell ahead.
  claim figures_after(changes, small, hours).spells - figures_after(changes, big, hours).spells
    >= Int(is_dry(changes, small, hours - 1) and not is_dry(changes, big, hours - 1))

  if hours > 0 {
    figures_fall_with_size(changes, small, big, hours - 1)
    plain.smaller_tank_is_dry_too(changes, small, big, hours - 1)
  }
}

proof fn years_fall_with_size(
  changes: [Change],
  small: Volume,
  big: Volume,
  years: YearCuts,
  count: Int,
) {
  require small <= big, count >= 0
  claim dry_years(changes, big, years, count) <= dry_years(changes, small, years, count)

  if count > 0 {
    years_fall_with_size(changes, small, big, years, count - 1)
    prove every hour in years.start(count - 1)..years.start(count) {
      if is_dry(changes, big, hour) { is_dry(changes, small, hour) }
    } by {
      plain.smaller_tank_is_dry_too(changes, small, big, hour)
    }
  }
}

pub proof fn figures_stay(first: [Change], all: [Change], capacity: Volume, hours: Int) {
  require first.is_prefix_of(all), hours <= first.size
  claim figures_after(all, capacity, hours) == figures_after(first, capacity, hours)
  claim dry_streak(all, capacity, hours) == dry_streak(first, capacity, hours)
  claim every hour in 0..hours { is_dry(all, capacity, hour) == is_dry(first, capacity, hour) }

  if hours > 0 { figures_stay(first, all, capacity, hours - 1) }
}

pub proof fn years_stay(
  first: [Change],
  all: [Change],
  capacity: Volume,
  years: YearCuts,
  count: Int,
) {
  require first.is_prefix_of(all), count >= 0, years.start(count) <= first.size
  claim dry_years(all, capacity, years, count) == dry_years(first, capacity, years, count)

  if count > 0 {
    years_stay(first, all, capacity, years, count - 1)
    figures_stay(first, all, capacity, first.size)
  }
}

proof fn years_cover_the_hours(changes: [Change], capacity: Volume, years: YearCuts, count: Int) {
  require count >= 0
  claim dry_years(changes, capacity, years, count)
    >= Int(is_ever_dry(changes, capacity, 0, years.start(count)))

  if count > 0 { years_cover_the_hours(changes, capacity, years, count - 1) }
}
