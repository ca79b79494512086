// Finds a tank's level after every shower with the scan, and picks out the draws.
//
// A draw is some hours that all take water from the tank, with one daily use and no rain after the
// first. Between draws are hours that add water or leave it as it is. Fifty years have only some
// thousands.
part proofs/draws

import masks
import ./calendar { Hour }
import ./holding {
  Carry, Holding, SteadyUse, an_hour_passes_on_its_carry, every_hour_uses_its_share, hour_use,
  nothing_is_caught_without_rain, total_use,
}
import ./plain { is_dry, level_at }
import ./scan
import ./units {
  Change, Hours, Litres, Rain, Shower, Volume, are_in_order, max_volume, neighbours_give_the_order,
  rain_before, rain_in, volume_of,
}

pub data Draw {
  start: Hours,
  end: Hours,  // the hour after it

  // A new month's use starts a new draw, and so does rain that's too light to meet an hour's use,
  // but neither ends a dry spell. Draws in a row like that are a run, and this is the hour after
  // it.
  run_end: Hours,

  daily_use: Litres,

  // The millilitres of rain in its first hour.
  drizzle: Volume,

  start_level: Volume,
  end_level: Volume,
}

// What the record's first hours would use, if they all had this draw's daily use.
pub spec fn Draw.used(self, hours: Int) -> Int { total_use(@daily_use, hours) }

// A record's hours so far, as the plain simulation takes them, and the tank that's scanned.
pub spec data History {
  holding: Holding,
  start: Hour,
  capacity: Volume,
  showers: List<Shower>,
  changes: List<Change>,
}

pub spec fn History.of(
  holding: Holding,
  start: Hour,
  capacity: Volume,
  showers: [Shower],
  hours: Hours,
) -> History {
  History {
    holding,
    start,
    capacity,
    showers,
    changes: holding.changes_from(start, showers, hours),
  }
}

pub spec fn History.leads_to(self, later: History) -> Bool {
  @holding == later.holding
    and @start == later.start
    and @capacity == later.capacity
    and @changes.is_prefix_of(later.changes)
}

pub spec fn History.level(self, hour: Int) -> Int { level_at(@changes, @capacity, hour) }

pub spec fn History.never_falls(self, start: Int, end: Int) -> Bool {
  0 <= start <= end <= @changes.size and every hour in start..end { @changes[hour] >= 0 }
}

pub spec fn History.always_falls(self, start: Int, end: Int) -> Bool {
  0 <= start <= end <= @changes.size and every hour in start..end { @changes[hour] < 0 }
}

// Each of these hours takes its use, less the drizzle in the first.
pub spec fn History.only_uses(self, start: Int, end: Int, daily_use: Litres, drizzle: Int) -> Bool {
  opaque

  claim if result { start < end and @always_falls(start, end) }

  start < end and @always_falls(start, end) and every hour in start..end {
    @changes[hour] + hour_use(daily_use, hour) == if hour == start { drizzle } else { 0 }
  }
}

// This is the next draw from hour `from` on, and it has the plain simulation's levels.
pub spec fn History.has_draw(self, draw: Draw, from: Int) -> Bool {
  opaque

  @never_falls(from, draw.start)
    and @only_uses(draw.start, draw.end, draw.daily_use, draw.drizzle)
    and draw.start_level == @level(draw.start)
    and draw.end_level == @level(draw.end)
}

// These are the next draws from hour `from` on. They begin a run, and have their runs' ends.
pub spec fn History.has_runs(self, draws: [Draw], from: Hours) -> Bool {
  (draws.is_empty() or begins_a_run(draws, from)) and every at, draw in draws {
    @has_draw(draw, end_before(draws, at, from)) and has_its_run_end(draws, at)
  }
}

pub spec fn end_before(draws: [Draw], at: Int, from: Hours) -> Hours {
  if 0 < at <= draws.size { draws[at - 1].end } else { from }
}

pub spec fn begins_a_run(draws: [Draw], from: Int) -> Bool {
  from == 0 or (draws.size > 0 and from < draws[0].start)
}

pub spec fn has_its_run_end(draws: [Draw], at: Int) -> Bool {
  require 0 <= at < draws.size

  goes_on = at + 1 < draws.size and draws[at + 1].start == draws[at].end
  draws[at].run_end == if goes_on { draws[at + 1].run_end } else { draws[at].end }
}

// Showers are scanned this many at a time, which is one for each bit of a mask.
const batch_size = 64

pub type Draws {
  holding: Holding,
  start: Hour,
  capacity: Volume,

  // The last shower, whose draw isn't over, and the level and carry before it. The record is taken
  // to begin with a shower of no rain, which any real one in that hour cuts down to nothing.
  last: Shower = Shower { hour: 0, rain: 0 },
  level: Volume,
  carry: Carry = 0,

  // The use from the last shower on, unless that's just where it ends.
  use: SteadyUse,

  // The first `ready` draws are those whose runs are over. The others' run may go on.
  found: List<Draw> = [],
  ready: Size = 0,

  // All the showers so far, and the hour after the last run that is over.
  pub readonly showers: ProofOnly<List<Shower>> = proof_only([]),
  pub readonly ready_to: ProofOnly<Hours> = proof_only(0),
}

// The tank starts full.
pub fn Draws.new(holding: Holding, start: Hour, capacity: Volume) -> Draws {
  claim result.is_sound()
    and result.history() == History { holding, start, capacity, showers: [], changes: [] }
  claim result.showers.is_empty() and result.ready_to == 0

  Draws { holding, start, capacity, level: capacity, use: holding.use_from(start, 0) }
}

// A shower of no rain may share its hour with the next.
fn may_precede(shower: Shower, next: Hours) -> Bool {
  shower.hour < next or (shower.hour == next and shower.rain == 0)
}

// Takes the record's next showers, and forgets the runs that were already over.
pub fn Draws.add(edit self, showers: [Shower]) {
  require showers.is_empty() or may_precede(@last, showers[0].hour)
  require every at in 1..showers.size { showers[at - 1].hour < showers[at].hour }
  spec before = old @history()
  proved require @is_sound()
  claim @is_sound() and @showers == old @showers + showers
  claim before.leads_to(@history())
  claim @history().has_runs(@whole_runs(), old @ready_to)
  claim @ready_to == end_before(@whole_runs(), @whole_runs().size, old @ready_to)

  @found.remove_range(0, @ready)
  @ready = 0
  known = @found.size
  spec last = @last
  spec history =
    History.of(@holding, @start, @capacity, @showers + showers, (showers.last() else last).hour)
  proof more_showers(before, history, @showers, last, showers)
  proof draws_stay(before, history, @found, @ready_to)
  @follow(showers, proof_only(history))

  // The last run may go on, but the earlier ones are over.
  @ready = last_run_start(@found, known)
  spec unmarked = @found
  mark_run_ends(edit @found[..@ready])
  proof split_at_a_run(history, unmarked, @ready_to, @ready)
  proof marking_makes_runs(history, unmarked[..@ready], @found[..@ready], @ready_to)
  @showers = proof_only(@showers + showers)
  @ready_to = proof_only(end_before(unmarked, @ready, @ready_to))
}

// Returns the draws whose runs the last `add` ended.
pub fn Draws.whole_runs(self) -> [Draw] { @found[..@ready] }

// Ends the record after this many hours, and returns the draws that are left.
pub fn Draws.finish(take self, hours: Hours) -> List<Draw> {
  require may_precede(@last, hours)
  spec before = old @history()
  spec history = History.of(before.holding, before.start, before.capacity, old @showers, hours)
  proved require @is_sound()
  claim before.leads_to(history) and history.has_runs(result, @ready_to)
  claim history.never_falls(end_before(result, result.size, @ready_to), hours)

  @found.remove_range(0, @ready)
  proof draws_stay(before, history, @found, @ready_to)
  proof a_lone_shower(history, @last, hours)
  @follow([Shower { hour: hours, rain: 0 }], proof_only(history))
  mark_run_ends(edit @found)
  take @found
}

// Returns 0 if the last run doesn't start at `from` or later.
inline fn last_run_start(draws: [Draw], from: Size) -> Size {
  claim result == 0 or (result < draws.size and draws[result - 1].end < draws[result].start)

  for index in reverse max(from, 1)..draws.size {
    if draws[index - 1].end < draws[index].start { return index }
  }

  0
}

inline fn mark_run_ends(edit draws: [Draw]) {
  claim every at, draw in draws { draw == Draw { ..(old draws)[at], run_end: draw.run_end } }
  claim every at in 0..draws.size { has_its_run_end(draws, at) }

  var next_start: Hours = 0, run_end: Hours = 0
  for at in reverse 0..draws.size {
    invariant next_start == (draws.get(at)?.start else 0)
      and run_end == (draws.get(at)?.run_end else 0)

    edit draw = draws[at]
    run_end = if draw.end == next_start { run_end } else { draw.end }
    (draw.run_end, next_start) = (run_end, draw.start)
  }
}

// Scans the hours up to the last of these showers. A batch has just one daily use, so where that
// may change, a shower of no rain is put in.
fn Draws.follow(edit self, showers: [Shower], history: ProofOnly<History>) {
  proved require @has_followed(history) and history.has_showers(@last, showers)
  claim @has_followed(history) and @last == (showers.last() else old @last)
  claim (old @found).is_prefix_of(@found)

  var done: Size = 0
  while done < showers.size {
    invariant @has_followed(history) and history.has_showers(@last, showers[done..])
    invariant done < showers.size or @last == (showers.last() else old @last)

    if @last.hour == @use.end { @use = @holding.use_from(@start, @last.hour) }
    next = showers[done..].first_items(batch_size)
    count = next.partition_point(shower => shower.hour <= @use.end)
    if count > 0 {
      @add_batch(next[..count], history)
      done += count
    } else {
      proof cut_by_no_rain(history, @last, @use.end, next[0].hour)
      @add_batch([Shower { hour: @use.end, rain: 0 }], history)
    }
  }
}

// Scans the last shower and all of these but the last, each of which the next one ends.
simd fn Draws.add_batch(edit self, showers: [Shower], history: ProofOnly<History>) {
  require 1 <= showers.size <= batch_size
  proved require @has_followed(history) and history.has_showers(@last, showers)
  proved require every shower in showers { shower.hour <= @use.end }
  claim @has_followed(history) and @last == showers[showers.size - 1]
  claim (old @found).is_prefix_of(@found)

  var hours = [Hours(0); batch_size + 1], rain = [Rain(0); batch_size + 1]
  (hours[0], rain[0]) = (@last.hour, @last.rain)
  for k, shower in showers { (hours[k + 1], rain[k + 1]) = (shower.hour, shower.rain) }
  daily_use = @use.daily_use
  caught = catches(@holding, rain, showers.size, edit @carry, proof_only(hours), history)
  effects = Effects.of(hours, caught, daily_use)

  var changes = [Change(0); 2 * batch_size], levels = [Volume(0); 2 * batch_size]
  for k in 0..batch_size {
    invariant every done in 0..k {
      changes[2 * done] == effects.gains[done] and changes[2 * done + 1] == -effects.losses[done]
    }

    (changes[2 * k], changes[2 * k + 1]) = (effects.gains[k], -effects.losses[k])
  }

  scan.find_levels(changes, @level, @capacity, edit levels)

  proof scanned_levels(history, hours, rain, daily_use, effects, levels, showers.size)

  in_use = u64.max_value() >> (batch_size - showers.size)
  losing = masks.bitmask_x64(k => effects.losses[k] > 0)
  var draws = losing & in_use
  spec var next = 0
  while draws != 0 {
    invariant every k in 0..batch_size {
      has_bit(draws, k) == (next <= k < showers.size and effects.losses[k] > 0)
    }

    invariant history.has_all_draws(@found, @ready_to, hours[next])

    k = masks.first_set_bit(draws)
    draws = masks.clear_first_set_bit(draws)
    draw = Draw {
      start: effects.starts[k],
      end: hours[k + 1],
      run_end: hours[k + 1],
      daily_use,
      drizzle: effects.drizzles[k],
      start_level: levels[2 * k],
      end_level: levels[2 * k + 1],
    }

    proof {
      lanes_with_no_loss(history, hours, rain, daily_use, effects, next, k)
      one_shower(history, Shower { hour: hours[k], rain: rain[k] }, hours[k + 1], daily_use)
      one_more_draw(history, @found, @ready_to, hours[next], draw)
    }

    @found.push(draw)
    spec next = k + 1
  }

  proof lanes_with_no_loss(history, hours, rain, daily_use, effects, next, showers.size)
  (@last, @level) = (showers[showers.size - 1], levels[2 * showers.size - 1])
}

// Each shower is two changes: what its hour gains, and then all that's lost until the next shower.
// Both stop at `max_volume`, which fills or empties any tank. A loss is a draw, with that start and
// drizzle.
type Effects {
  gains: [Volume; batch_size] = [0; batch_size],
  losses: [Volume; batch_size] = [0; batch_size],
  starts: [i32; batch_size] = [0; batch_size],
  drizzles: [Volume; batch_size] = [0; batch_size],
}

spec data Effect { gain: Int, loss: Int, start: Int, drizzle: Int }

spec fn Effects.get(self, k: Int) -> Effect {
  require 0 <= k < batch_size

  Effect { gain: @gains[k], loss: @losses[k], start: @starts[k], drizzle: @drizzles[k] }
}

// Only a shower that catches nothing may share its hour with the next.
spec fn is_lane(hour: Hours, next: Hours, caught: Int) -> Bool {
  hour < next or (hour == next and caught == 0)
}

// A shower's effect from its hour up to hour `next`, with the use of the plain simulation.
spec fn effect_of(hour: Hours, next: Int, caught: Int, daily_use: Litres) -> Effect {
  opaque

  change = min(caught - hour_use(daily_use, hour), max_volume)
  start = hour + Int(change >= 0)
  drizzle = if change < 0 { caught } else { 0 }
  loss = min(total_use(daily_use, next) - total_use(daily_use, start) - drizzle, max_volume)
  Effect { gain: max(change, 0), loss, start, drizzle }
}

// Less an hour's use, this is still over `max_volume`. Plus some, it still fits in a lane.
const plenty = max_volume + max_volume / 2
type Caught = i32 where 0 <= it <= plenty

// Returns what the first `count` lanes catch, up to `plenty`.
inline fn catches(
  holding: Holding,
  rain: [Rain; batch_size + 1],
  count: Size,
  edit carry: Carry,
  hours: ProofOnly<[Hours; batch_size + 1]>,
  history: ProofOnly<History>,
) -> [Caught; batch_size] {
  require count <= batch_size
  proved require holding == history.holding and carry == history.carry(hours[0])
  proved require every k in 0..count {
    history.has_only(Shower { hour: hours[k], rain: rain[k] }, hours[k + 1])
  }

  claim carry == history.carry(hours[count])
  claim every k in 0..count {
    result[k] == min(history.caught(Shower { hour: hours[k], rain: rain[k] }), plenty)
  }

  var caught = [Caught(0); batch_size]
  if holding.runoff == 100 {
    // With no fractions to carry from lane to lane, this can be vector code.
    for k in 0..batch_size { caught[k] = Caught(min(Int(rain[k]) * holding.roof, plenty)) }
  } else {
    for k in 0..count {
      invariant carry == history.carry(hours[k])

      caught[k] = Caught(min(holding.collect(rain[k], edit carry), plenty))
    }
  }

  caught
}

// The lanes that a short batch leaves over have hours that go back to 0, and meaningless effects.
inline fn Effects.of(
  hours: [Hours; batch_size + 1],
  caught: [Caught; batch_size],
  daily_use: Litres,
) -> Effects {
  claim every k in 0..batch_size {
    if is_lane(hours[k], hours[k + 1], caught[k]) {
      result.get(k) == effect_of(hours[k], hours[k + 1], caught[k], daily_use)
    }
  }

  // Every hour uses `base` millilitres, and `odd` hours of each day use one more. Counting those
  // apart, in a loop of their own, keeps the division to 32 bits, which vector code can do.
  daily = u32(volume_of(daily_use))
  (base, odd) = (daily / 24, daily % 24)
  var odd_during = [i32(0); batch_size], odd_after = [i32(0); batch_size]
  for k in 0..batch_size {
    (hour, next) = (u32(hours[k]), u32(hours[k + 1]))
    so_far = i32((hour + 1) * odd / 24)
    odd_during[k] = so_far - i32(hour * odd / 24)
    odd_after[k] = i32(next * odd / 24) - so_far
  }

  var base_after = [i32(0); batch_size]
  for k in 0..batch_size {
    base_after[k] = i32((Int(hours[k + 1] - hours[k] - 1) * base).clamp(-plenty, plenty))
  }

  var effects = Effects {}
  for k in 0..batch_size {
    invariant every done in 0..k {
      if is_lane(hours[done], hours[done + 1], caught[done]) {
        effects.get(done) == effect_of(hours[done], hours[done + 1], caught[done], daily_use)
      }
    }

    proof {
      use_in_two_parts(daily_use, hours[k], base, odd)
      use_in_two_parts(daily_use, hours[k] + 1, base, odd)
      use_in_two_parts(daily_use, hours[k + 1], base, odd)
    }

    change = caught[k] - i32(base) - odd_during[k]
    effects.gains[k] = change.clamp(0, max_volume)
    effects.losses[k] = (base_after[k] + odd_after[k] - min(change, 0)).clamp(0, max_volume)
    effects.starts[k] = hours[k] + i32(change >= 0)
    effects.drizzles[k] = if change < 0 { caught[k] } else { 0 }
  }

  effects
}
