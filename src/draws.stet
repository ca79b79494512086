// Finds a tank's level after every shower with the scan, and picks out the draws.
//
// A draw is some hours that all take water from the tank, with no rain after the first. Between
// draws are hours that add water or leave it as it is. Fifty years have only some thousands.
part proofs/draws

import masks
import ./holding { Holding }
import ./scan
import ./units { Change, Hours, Rain, Shower, Volume, max_volume, volume_of }

pub data Draw {
  start: Hours,
  end: Hours,  // the hour after it

  // Rain that's too light to meet an hour's use starts a new draw, but doesn't end a dry spell.
  // Draws in a row like that are a run, and this is the hour after it.
  run_end: Hours,

  // The millilitres of rain in its first hour.
  drizzle: Volume,

  start_level: Volume,
  end_level: Volume,
}

// Showers are scanned this many at a time, which is one for each bit of a mask.
const batch_size = 64

pub type Draws {
  holding: Holding,
  capacity: Volume,

  // The last shower, whose draw isn't over, and the level before it. The record is taken to begin
  // with a shower of no rain, which any real one in that hour cuts down to nothing.
  last: Shower = Shower { hour: 0, rain: 0 },
  level: Volume,

  // The draws that haven't been passed on. Those whose runs are over are the first `ready`.
  found: List<Draw> = [],
  ready: Size = 0,
}

// The tank starts full.
pub fn Draws.new(holding: Holding, capacity: Volume) -> Draws {
  require holding.daily_use > 0  // Otherwise no hour takes any water.

  Draws { holding, capacity, level: capacity }
}

// A shower of no rain may share its hour with the next.
pub fn may_precede(shower: Shower, next: Hours) -> Bool {
  shower.hour < next or (shower.hour == next and shower.rain == 0)
}

// Takes the record's next showers.
pub fn Draws.add(edit self, showers: [Shower]) {
  known = @found.size
  for batch in showers.chunks(batch_size) { @add_batch(batch) }

  // The last run may go on, but the earlier ones are over.
  for index in reverse max(known, 1)..@found.size {
    if @found[index - 1].end < @found[index].start {
      @ready = index
      return
    }
  }
}

// Ends the record, after this many hours.
pub fn Draws.finish(edit self, hours: Hours) {
  @add_batch([Shower { hour: hours, rain: 0 }])
  @ready = @found.size
}

// Scans the last shower and all of these but the last, each of which the next one ends.
simd fn Draws.add_batch(edit self, showers: [Shower]) {
  require 1 <= showers.size <= batch_size

  var hours = [Hours(0); batch_size + 1], rain = [Rain(0); batch_size + 1]
  (hours[0], rain[0]) = (@last.hour, @last.rain)
  for k, shower in showers { (hours[k + 1], rain[k + 1]) = (shower.hour, shower.rain) }
  effects = Effects.of(hours, rain, @holding)

  var changes = [Change(0); 2 * batch_size], levels = [Volume(0); 2 * batch_size]
  for k in 0..batch_size {
    (changes[2 * k], changes[2 * k + 1]) = (effects.gains[k], -effects.losses[k])
  }

  scan.find_levels(changes, @level, @capacity, edit levels)

  in_use = u64.max_value() >> (batch_size - showers.size)
  var draws = masks.bitmask_x64(k => effects.losses[k] > 0) & in_use
  while draws != 0 {
    k = masks.first_set_bit(draws)
    draws = masks.clear_first_set_bit(draws)
    @found.push(Draw {
      start: effects.starts[k],
      end: hours[k + 1],
      run_end: hours[k + 1],
      drizzle: effects.drizzles[k],
      start_level: levels[2 * k],
      end_level: levels[2 * k + 1],
    })
  }

  (@last, @level) = (showers[showers.size - 1], levels[2 * showers.size - 1])
}

// Each shower is two changes: what its hour gains, and then all that's lost until the next shower.
// Both stop at `max_volume`, which fills or empties any tank. A loss is a draw, with that start and
// drizzle.
type Effects {
  gains: [Volume; batch_size] = [0; batch_size],
  losses: [Volume; batch_size] = [0; batch_size],
  starts: [i32; batch_size] = [0; batch_size],
  drizzles: [Volume; batch_size] = [0; batch_size],
}

spec data Effect { gain: Int, loss: Int, start: Int, drizzle: Int }

spec fn Effects.get(self, k: Int) -> Effect {
  require 0 <= k < batch_size

  Effect { gain: @gains[k], loss: @losses[k], start: @starts[k], drizzle: @drizzles[k] }
}

// A shower's effect up to hour `next`, with the runoff and the use of the plain simulation.
spec fn effect_of(shower: Shower, next: Int, holding: Holding) -> Effect {
  opaque

  change = holding.net(shower.hour, shower.rain)
  start = shower.hour + Int(change >= 0)
  drizzle = if change < 0 { shower.rain * holding.roof } else { 0 }
  loss = min(holding.total_use(next) - holding.total_use(start) - drizzle, max_volume)
  Effect { gain: max(change, 0), loss, start, drizzle }
}

// Less an hour's use, this is still over `max_volume`. Plus some, it still fits in a lane.
const plenty = max_volume + max_volume / 2

// The lanes that a short batch leaves over have hours that go back to 0, and meaningless effects.
inline fn Effects.of(
  hours: [Hours; batch_size + 1],
  rain: [Rain; batch_size + 1],
  holding: Holding,
) -> Effects {
  claim every k in 0..batch_size {
    shower = Shower { hour: hours[k], rain: rain[k] }
    if holding.daily_use > 0 and may_precede(shower, hours[k + 1]) {
      result.get(k) == effect_of(shower, hours[k + 1], holding)
    }
  }

  // Every hour uses `base` millilitres, and `odd` hours of each day use one more. Counting those
  // apart, in a loop of their own, keeps the division to 32 bits, which vector code can do.
  daily = u32(volume_of(holding.daily_use))
  (base, odd) = (daily / 24, daily % 24)
  var odd_during = [i32(0); batch_size], odd_after = [i32(0); batch_size]
  for k in 0..batch_size {
    (hour, next) = (u32(hours[k]), u32(hours[k + 1]))
    so_far = i32((hour + 1) * odd / 24)
    odd_during[k] = so_far - i32(hour * odd / 24)
    odd_after[k] = i32(next * odd / 24) - so_far
  }

  var runoffs = [i32(0); batch_size], base_after = [i32(0); batch_size]
  for k in 0..batch_size {
    runoffs[k] = i32(min(Int(rain[k]) * holding.roof, plenty))
    base_after[k] = i32((Int(hours[k + 1] - hours[k] - 1) * base).clamp(-plenty, plenty))
  }

  var effects = Effects {}
  for k in 0..batch_size {
    invariant every done in 0..k {
      shower = Shower { hour: hours[done], rain: rain[done] }
      if holding.daily_use > 0 and may_precede(shower, hours[done + 1]) {
        effects.get(done) == effect_of(shower, hours[done + 1], holding)
      }
    }

    proof {
      use_in_two_parts(holding, hours[k], base, odd)
      use_in_two_parts(holding, hours[k] + 1, base, odd)
      use_in_two_parts(holding, hours[k + 1], base, odd)
      unfold effect_of(Shower { hour: hours[k], rain: rain[k] }, hours[k + 1], holding)
    }

    prove base + odd_during[k] == holding.total_use(hours[k] + 1) - holding.total_use(hours[k])
    prove 0 <= odd_during[k] <= 1
    prove if hours[k] < hours[k + 1] { odd_after[k] >= 0 }
    prove (hours[k + 1] - hours[k] - 1) * base + odd_after[k]
      == holding.total_use(hours[k + 1]) - holding.total_use(hours[k] + 1)
    change = runoffs[k] - i32(base) - odd_during[k]
    effects.gains[k] = change.clamp(0, max_volume)
    effects.losses[k] = (base_after[k] + odd_after[k] - min(change, 0)).clamp(0, max_volume)
    effects.starts[k] = hours[k] + i32(change >= 0)
    effects.drizzles[k] = if change < 0 { runoffs[k] } else { 0 }
  }

  effects
}

// Passes on the draws whose runs are over.
pub inline fn Draws.pass_on(edit self, handle: fn([Draw])) {
  if @ready == 0 { return }
  edit ready = @found[..@ready]
  var next_start: Hours = 0, run_end: Hours = 0
  for edit draw in reverse ready {
    run_end = if draw.end == next_start { run_end } else { draw.end }
    (draw.run_end, next_start) = (run_end, draw.start)
  }

  handle(ready)
  @found.remove_range(0, @ready)
  @ready = 0
}
