part of draws

proof fn use_in_two_parts(daily_use: Litres, hours: Int, base: Int, odd: Int) {
  require hours >= 0, base >= 0, 0 <= odd < 24, 24 * base + odd == 1000 * daily_use
  claim total_use(daily_use, hours) == hours * base + hours * odd / 24
}

// The hours before the last shower.
pub spec fn Draws.history(self) -> History {
  History.of(@holding, @start, @capacity, @showers, @last.hour)
}

spec fn Draws.knows_the_use(self) -> Bool {
  @last.hour <= @use.end and @holding.is_steady(@start, @last.hour, @use)
}

// What holds between calls.
pub spec fn Draws.is_sound(self) -> Bool {
  @knows_the_use()
    and ends_with(@showers, @last)
    and @level == @history().level(@last.hour)
    and @carry == @history().carry(@last.hour)
    and @ready <= @found.size
    and begins_a_run(@found[@ready..], @ready_to)
    and @history().has_all_draws(@found[@ready..], @ready_to, @last.hour)
}

// What holds between batches. The history may go on past the last shower.
spec fn Draws.has_followed(self, history: History) -> Bool {
  @holding == history.holding
    and @start == history.start
    and @capacity == history.capacity
    and @knows_the_use()
    and @level == history.level(@last.hour)
    and @carry == history.carry(@last.hour)
    and history.has_all_draws(@found, @ready_to, @last.hour)
}

spec fn ends_with(showers: [Shower], last: Shower) -> Bool {
  rain_in(showers, last.hour) == last.rain and every shower in showers { shower.hour <= last.hour }
}

spec fn shower_before(showers: [Shower], at: Int, last: Shower) -> Shower {
  if 0 < at <= showers.size { showers[at - 1] } else { last }
}

spec fn History.has_draws(self, draws: [Draw], from: Hours) -> Bool {
  every at, draw in draws { @has_draw(draw, end_before(draws, at, from)) }
}

spec fn History.has_all_draws(self, draws: [Draw], from: Hours, to: Int) -> Bool {
  opaque

  @has_draws(draws, from) and @never_falls(end_before(draws, draws.size, from), to)
}

spec fn History.carry(self, hour: Int) -> Carry { @holding.carry_at(@showers, hour) }

// A shower's share and the carry before it, in hundredths of a millilitre.
spec fn History.due(self, shower: Shower) -> Int {
  @carry(shower.hour) + @holding.share_of(shower.rain)
}

spec fn History.caught(self, shower: Shower) -> Int { @due(shower) / 100 }

// This shower is the only rain until hour `next`.
spec fn History.has_only(self, shower: Shower, next: Hours) -> Bool {
  opaque

  claim if result { may_precede(shower, next) and next <= @changes.size }
  claim if result { @carry(next) == @due(shower) % 100 }

  may_precede(shower, next)
    and next <= @changes.size
    and (every hour in shower.hour + 1..=next { @carry(hour) == @due(shower) % 100 })
    and every hour in shower.hour..next {
      @changes[hour]
        == @holding.net(@start, hour, if hour == shower.hour { @caught(shower) } else { 0 })
    }
}

// There's no other rain from the last shower to the end of these.
spec fn History.has_showers(self, last: Shower, showers: [Shower]) -> Bool {
  every at, next in showers { @has_only(shower_before(showers, at, last), next.hour) }
}

// This shower is the only rain until hour `next`, and all of those hours have this daily use.
spec fn History.has_lane(self, shower: Shower, next: Hours, daily_use: Litres) -> Bool {
  @has_only(shower, next)
    and @holding.is_steady(@start, shower.hour, SteadyUse { daily_use, end: next })
}

proof fn rain_in_two(earlier: [Shower], later: [Shower], hour: Int) {
  claim rain_in(earlier + later, hour)
    == if any shower in later { shower.hour == hour } {
      rain_in(later, hour)
    } else {
      rain_in(earlier, hour)
    }

  if later.size > 0 { rain_in_two(earlier, later[..later.size - 1], hour) }
}

proof fn earlier_rain_stays(earlier: [Shower], later: [Shower], end: Int) {
  require end >= 0, every shower in later { end <= shower.hour }
  decreases end
  claim every hour in 0..=end {
    rain_before(earlier + later, hour) == rain_before(earlier, hour)
  }

  if end > 0 { earlier_rain_stays(earlier, later, end - 1) }
}

proof fn a_lone_shower(history: History, shower: Shower, next: Hours) {
  require history.changes
    == history.holding.changes_from(history.start, history.showers, history.changes.size)
  require may_precede(shower, next), next <= history.changes.size
  require every hour in shower.hour..next {
    rain_in(history.showers, hour) == if hour == shower.hour { shower.rain } else { 0 }
  }

  claim history.has_only(shower, next)

  if shower.hour < next {
    an_hour_passes_on_its_carry(history.holding, history.showers, shower.hour)
    nothing_is_caught_without_rain(history.holding, history.showers, shower.hour + 1, next)
  }
}

proof fn cut_by_no_rain(history: History, shower: Shower, cut: Hours, next: Hours) {
  require history.has_only(shower, next), shower.hour < cut <= next
  claim history.has_only(shower, cut) and history.has_only(Shower { hour: cut, rain: 0 }, next)
}

// Later showers leave the hours before the last one as they were.
proof fn more_showers(
  before: History,
  after: History,
  earlier: [Shower],
  last: Shower,
  later: [Shower],
) {
  require before.holding == after.holding, before.start == after.start
  require before.showers == earlier, after.showers == earlier + later
  require before.changes == after.holding.changes_from(after.start, earlier, last.hour)
  require after.changes
    == after.holding.changes_from(after.start, earlier + later, after.changes.size)
  require ends_with(earlier, last),
    are_in_order(later),
    (later.last() else last).hour <= after.changes.size
  require later.is_empty() or may_precede(last, later[0].hour)
  claim before.changes.is_prefix_of(after.changes)
  claim before.carry(last.hour) == after.carry(last.hour)
  claim ends_with(earlier + later, later.last() else last)
  claim after.has_showers(last, later)
  claim every end: Hours {
    if later.is_empty() and end == after.changes.size and may_precede(last, end) {
      after.has_only(last, end)
    }
  }

  earlier_rain_stays(earlier, later, last.hour)

  prove every at, next in later { after.has_only(shower_before(later, at, last), next.hour) } by {
    shower = shower_before(later, at, last)
    prove every hour in shower.hour..next.hour {
      rain_in(earlier + later, hour) == if hour == shower.hour { shower.rain } else { 0 }
    } by {
      rain_in_two(earlier, later, hour)
    }

    a_lone_shower(after, shower, next.hour)
  }
}

proof fn draws_stay(before: History, after: History, draws: [Draw], from: Hours) {
  spec hours = before.changes.size

  require before.holding == after.holding, before.capacity == after.capacity
  require before.changes.is_prefix_of(after.changes), before.has_all_draws(draws, from, hours)

  claim after.has_all_draws(draws, from, hours) and after.level(hours) == before.level(hours)
}

// In a draw, any tank has what it started with and the drizzle, less the use, until that runs out.
pub proof fn during_a_draw(
  history: History,
  start: Int,
  end: Int,
  daily_use: Litres,
  drizzle: Int,
  capacity: Volume,
  hour: Int,
) {
  require history.only_uses(start, end, daily_use, drizzle), start <= hour < end
  decreases hour

  spec left = level_at(history.changes, capacity, start)
    + drizzle
    + total_use(daily_use, start)
    - total_use(daily_use, hour + 1)
  claim left < level_at(history.changes, capacity, start)
  claim level_at(history.changes, capacity, hour + 1) == max(left, 0)
  claim is_dry(history.changes, capacity, hour) == (left < 0)

  if hour > start {
    during_a_draw(history, start, end, daily_use, drizzle, capacity, hour - 1)
  }
}

proof fn nothing_changes(history: History, start: Int, end: Int) {
  require history.never_falls(start, end), every hour in start..end { history.changes[hour] == 0 }
  decreases end
  claim history.level(end) == history.level(start)

  if start < end { nothing_changes(history, start, end - 1) }
}

// A shower's gain and loss do to the tank just what its hours would do one by one.
proof fn one_shower(history: History, shower: Shower, next: Hours, daily_use: Litres) {
  require history.has_lane(shower, next, daily_use)

  spec effect = effect_of(shower.hour, next, history.caught(shower), daily_use)
  spec start = min(effect.start, next)
  claim history.never_falls(shower.hour, start)
  claim if effect.loss > 0 {
    history.only_uses(effect.start, next, daily_use, effect.drizzle)
  } else {
    history.never_falls(shower.hour, next)
  }

  claim history.level(start)
    == (history.level(shower.hour) + effect.gain).clamp(0, history.capacity)
  claim history.level(next) == (history.level(start) - effect.loss).clamp(0, history.capacity)

  if daily_use == 0 {
    nothing_changes(history, start, next)
  } else if effect.start < next {
    during_a_draw(
      history,
      effect.start,
      next,
      daily_use,
      effect.drizzle,
      history.capacity,
      next - 1,
    )
  }
}

spec fn History.has_lanes(
  self,
  hours: [Hours; batch_size + 1],
  rain: [Rain; batch_size + 1],
  daily_use: Litres,
  effects: Effects,
  count: Int,
) -> Bool {
  0 <= count <= batch_size and hours[0] <= @changes.size and every k in 0..count {
    shower = Shower { hour: hours[k], rain: rain[k] }
    @has_lane(shower, hours[k + 1], daily_use)
      and effects.get(k) == effect_of(hours[k], hours[k + 1], @caught(shower), daily_use)
  }
}

proof fn scanned_levels(
  history: History,
  hours: [Hours; batch_size + 1],
  rain: [Rain; batch_size + 1],
  daily_use: Litres,
  effects: Effects,
  levels: [Volume; 2 * batch_size],
  count: Int,
) {
  require history.has_lanes(hours, rain, daily_use, effects, count)
  require every k in 0..count {
    before = if k == 0 { history.level(hours[0]) } else { Int(levels[2 * k - 1]) }
    levels[2 * k] == (before + effects.gains[k]).clamp(0, history.capacity)
      and levels[2 * k + 1] == (levels[2 * k] - effects.losses[k]).clamp(0, history.capacity)
  }

  claim every k in 0..count {
    levels[2 * k] == history.level(min(effects.starts[k], hours[k + 1]))
      and levels[2 * k + 1] == history.level(hours[k + 1])
  }

  if count > 0 {
    scanned_levels(history, hours, rain, daily_use, effects, levels, count - 1)
    one_shower(
      history,
      Shower { hour: hours[count - 1], rain: rain[count - 1] },
      hours[count],
      daily_use,
    )
  }
}

proof fn lanes_with_no_loss(
  history: History,
  hours: [Hours; batch_size + 1],
  rain: [Rain; batch_size + 1],
  daily_use: Litres,
  effects: Effects,
  from: Int,
  to: Int,
) {
  require 0 <= from <= to, history.has_lanes(hours, rain, daily_use, effects, to)
  require every k in from..to { effects.losses[k] == 0 }
  decreases to
  claim history.never_falls(hours[from], hours[to])

  if from < to {
    lanes_with_no_loss(history, hours, rain, daily_use, effects, from, to - 1)
  }
}

proof fn one_more_draw(history: History, draws: [Draw], from: Hours, to: Int, draw: Draw) {
  require history.has_all_draws(draws, from, to), history.never_falls(to, draw.start)
  require history.only_uses(draw.start, draw.end, draw.daily_use, draw.drizzle)
  require draw.start_level == history.level(draw.start), draw.end_level == history.level(draw.end)
  claim history.has_all_draws(draws + [draw], from, draw.end)
}

proof fn split_at_a_run(history: History, draws: [Draw], from: Hours, at: Int) {
  require 0 <= at <= draws.size, history.has_all_draws(draws, from, history.changes.size)
  claim history.has_draws(draws[..at], from)
  claim history.has_all_draws(draws[at..], end_before(draws, at, from), history.changes.size)
}

proof fn marking_makes_runs(history: History, unmarked: [Draw], marked: [Draw], from: Hours) {
  require history.has_draws(unmarked, from), unmarked.is_empty() or begins_a_run(unmarked, from)
  require marked.size == unmarked.size
  require every at, draw in marked { draw == Draw { ..unmarked[at], run_end: draw.run_end } }
  require every at in 0..marked.size { has_its_run_end(marked, at) }
  claim history.has_runs(marked, from)
}
