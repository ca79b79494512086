// Finds when every size of tank is dry, from the scanned levels of the largest alone.
//
// Take an hour in which the largest tank's level falls. Go back to the last time that it was this
// low, and find its peak since. Every tank has had to supply that whole fall, out of what it could
// store of the rise before it. So the tanks that are dry in this hour are those that are smaller
// than the peak less the level, or all of them if the largest is dry.
//
// The dry tanks are always the smallest ones, so one number says which they are. Within a run of
// draws it only grows, and only the hours in which it does take any work.
//
// `stet doc src/sweep.stet --code` prints this without its proof, which is in proofs/sweep.stet.
part proofs/layers, proofs/sweep, proofs/tallies

import ./calendar { YearCuts, years_are_in_order }
import ./divisor { Divisor }
import ./draws { Draw, History, during_a_draw, end_before }
import ./figures { Figures, dry_years, figures_after, is_always_dry, is_ever_dry }
import ./holding { total_use, use_only_grows, used_before }
import ./plain { is_dry, level_at }
import ./units {
  Change, Hours, Litres, Shortage, Spell, Volume, max_volume, millilitres_per_litre, volume_of,
}

// What has happened while exactly some number of tanks were dry.
data Tally {
  next_volume: i32,  // of the smallest tank that isn't among them
  hours: u32 = 0,
  spells: u32 = 0,  // the runs that ended with this many dry
  years: u32 = 0,   // the years in which this was the most

  // The longest time from when this many became dry to the end of that run.
  longest_start: u32 = 0,
  longest_hours: u32 = 0,
}

// Water that's in the largest tank, above `floor`, since its level was at `peak`. `dry` is how many
// tanks were dry when some of it was last drawn.
data Layer { floor: i32, peak: i32, dry: u32 }

pub type Sweep {
  pub readonly years: YearCuts,

  // The tanks' volumes, from the smallest up.
  pub readonly sizes: ProofOnly<List<Volume>>,

  // `tallies[n]` is for n dry tanks.
  tallies: List<Tally>,

  // The newest is at `top`, and the peaks go down. The first is below the bottom of the tank.
  layers: List<Layer>,
  top: Int,

  // The largest tank's level after the last draw.
  level: Volume,

  // The year of the last draw, and the most tanks that have been dry in it.
  year: Size = 0,
  most_dry: Int = 0,
}

pub fn Sweep.new(years: YearCuts, tanks: [Litres], history: ProofOnly<History>) -> Sweep {
  require tanks.is_sorted()
  proved require history.capacity == volume_of(tanks.last() else 0) and history.changes.is_empty()
  claim result.years == years and result.sizes == tanks.map(tank => volume_of(tank))
  claim result.has_followed(history, 0)

  // No level falls below -1 or rises above `max_volume`, so these two ends are never passed.
  bottom = Layer { floor: -1, peak: max_volume + 1, dry: u32(tanks.size) }
  tallies = List.filled_by(tanks.size + 1, dry => {
    Tally { next_volume: if dry < tanks.size { volume_of(tanks[dry]) } else { max_volume + 2 } }
  })

  // The tanks start full.
  level = volume_of(tanks.last() else 0)
  layers: List<Layer> = [bottom, Layer { floor: 0, peak: level, dry: 0 }]
  sweep = Sweep {
    years,
    sizes: proof_only(tanks.map(tank => volume_of(tank))),
    tallies,
    layers,
    top: 1,
    level,
  }

  proof tanks_start_full(sweep, history)
  sweep
}

// Takes the next whole runs of draws from hour `from` on, with the largest tank's levels.
pub fn Sweep.add(edit self, draws: [Draw], history: ProofOnly<History>, from: ProofOnly<Hours>) {
  proved require @has_followed(history, from) and history.has_runs(draws, from)
  claim @has_followed(history, end_before(draws, draws.size, from))

  spec scene = @scene(history)
  spec first_layers = @layers
  var daily_use = draws.first()?.daily_use else return
  var daily = Divisor.of(u32(volume_of(daily_use)))
  @layers.grow_to(@top + 1 + draws.size, Layer { floor: 0, peak: 0, dry: 0 })
  prove scene.has_layers(@layers, @top, from) by {
    same_layers(first_layers, @layers, @top, scene.sizes)
  }

  edit layers = @layers[..]
  edit tallies = @tallies[..]
  var top = @top, level = @level, most_dry = @most_dry, new_year = @years.end(@year)
  var run = Run { end: 0, dry: 0, since: 0 }
  for at, draw in draws {
    spec now = end_before(draws, at, from)

    invariant level == history.level(now) and scene.has_paused(now, run, tallies, layers, top)
    invariant new_year == scene.years.start(@year + 1)
      and scene.has_years(tallies, @year, most_dry, now)
    invariant run.end == if at == 0 { 0 } else { draws[at - 1].run_end }
    invariant daily.value == 1000 * daily_use

    if draw.daily_use != daily_use {
      daily_use = draw.daily_use
      daily = Divisor.of(u32(volume_of(daily_use)))
    }

    proof next_draw(scene, draws, from, at)
    proof years_over_a_gain(scene, tallies, @year, most_dry, now, draw.start)
    if draw.start >= run.end {
      spec (was, was_top) = (layers, top)
      top = add_layer(edit layers, top, level, draw.start_level, @sizes)
      run = Run { end: draw.run_end, dry: 0, since: draw.start }
      proof a_run_begins(scene, draw, now, tallies, was, was_top, layers, top)
    } else {
      // A run that goes on starts from the same facts as a new one.
      proof a_run_goes_on(scene, draw, run, tallies, layers, top)
    }

    // Until the tank is empty, its level in this draw is `supply` less all the use so far. Both
    // count as if the whole record had this draw's daily use.
    supply = Int(draw.start_level) + draw.drizzle + used_before(daily_use, draw.start)
    spec var hour = Int(draw.start)
    loop {
      // Each pass follows the draw to the end of a year, and `hour` is how far it has come.
      invariant scene.has_fallen(draw, hour, run, tallies, layers, top)
      invariant draw.start <= hour < draw.end and (hour == draw.start or hour < new_year)
      invariant new_year == scene.years.start(@year + 1)
        and scene.has_years(tallies, @year, most_dry, hour)

      end = Hours(min(draw.end, new_year))
      if end > draw.start {
        spec (stretch, before) = (Stretch { scene, draw, start: hour, end }, tallies)
        low = max(supply - used_before(daily_use, end), -1)
        top = run.fall(edit tallies, layers, top, supply, low, daily, proof_only(stretch))
        proof years_over_a_stretch(stretch, before, tallies, @year, most_dry, run.dry)
        most_dry = max(most_dry, run.dry)
        spec hour = end
      }

      if end == draw.end { break }
      spec open = tallies
      tallies[most_dry].years += 1
      proof {
        a_year_ends(scene, open, tallies, @year, most_dry, hour)
        years_leave_the_run(scene, draw, hour, run, open, tallies, layers, top, most_dry)
        years_are_in_order(scene.years, @year + 1, @year + 2)
      }

      (@year, most_dry) = (@year + 1, 0)
      new_year = @years.end(@year)
    }

    spec (drawn, counted) = (layers, tallies)
    level = draw.end_level
    layers[top].dry = u32(run.dry)
    tallies[run.dry].spells += u32(draw.end == run.end)
    tallies[run.dry].hours += u32(draw.end - run.since)
    proof {
      layers_after_a_draw(scene, draw, run, counted, drawn, layers, top)
      tallies_after_a_draw(scene, draw, run, counted, tallies, @year, most_dry)
    }

    run.since = draw.end
  }

  (@top, @level, @most_dry) = (top, level, most_dry)
}

// A gain makes a new layer, which takes in those whose peaks it reaches. Returns its index.
inline fn add_layer(
  edit layers: [Layer],
  top: Int,
  level: Volume,
  peak: Volume,
  sizes: ProofOnly<List<Volume>>,
) -> Int {
  spec was = old layers
  spec is_gain = is_stack(was, top, sizes) and was[top].rests_at(level, sizes) and level <= peak
  claim if is_gain {
    is_stack(layers, result, sizes)
      and layers[result].floor <= layers[result].peak
      and layers[result].peak == peak
  }

  // Every tank gains what the largest does, or else is full.
  claim if is_gain {
    every size in sizes {
      empty_at(layers, result, size) == max(peak - size, min(level, empty_at(was, top, size)))
    }
  }

  var below = top, floor: i32 = level
  while layers[below].peak <= peak {
    invariant if is_gain {
      is_stack(was, below, sizes) and was[below].rests_at(floor, sizes) and floor <= peak
    }

    invariant if is_gain {
      every size in sizes {
        max(peak - size, min(floor, empty_at(was, below, size)))
          == max(peak - size, min(level, empty_at(was, top, size)))
      }
    }

    floor = layers[below].floor
    below -= 1
  }

  (layers[below + 1].floor, layers[below + 1].peak) = (floor, peak)

  below + 1
}

// The run that's under way: the hour after it, and how many tanks have been dry since which hour.
type Run { end: RunHour, dry: Int, since: RunHour }

// The difference of two can't overflow, which keeps a guard out of the hottest loop.
type RunHour = Int where it >= 0

// Follows the level down to `low`, from the layer at `top`. Returns the layer that it ends in.
inline fn Run.fall(
  edit self,
  edit tallies: [Tally],
  layers: [Layer],
  top: Int,
  supply: Int,
  low: Int,
  daily_use: Divisor,
  stretch: ProofOnly<Stretch>,
) -> Int {
  spec scene = stretch.scene
  spec draw = stretch.draw
  proved require scene.is_valid()
    and scene.has_draw(draw)
    and draw.start <= stretch.start < stretch.end <= draw.end
  proved require scene.has_fallen(draw, stretch.start, self, tallies, layers, top)
  proved require supply == scene.supply(draw, scene.history.capacity)
    and low == scene.low(draw, stretch.end)
  proved require daily_use.value == 1000 * draw.daily_use
  claim scene.has_fallen(draw, stretch.end, self, tallies, layers, result)
  claim scene.are_dry(@dry, stretch.end - 1) and same_tanks_and_years(old tallies, tallies)

  var at = top
  loop {
    (floor, peak) = (layers[at].floor, layers[at].peak)
    while tallies[@dry].next_volume < peak - max(low, floor) {
      invariant stretch.is_falling(self, tallies, layers, at)
        and same_tanks_and_years(old tallies, tallies)

      hour = hour_past(supply - peak + tallies[@dry].next_volume, daily_use)
      proof use_only_grows(draw.daily_use, stretch.end, hour)
      @reach(edit tallies, @dry + 1, hour, stretch)
    }

    // Now the dry tanks are just those that are smaller than the fall from this layer's peak.
    prove are_below(scene.sizes, @dry, peak - max(low, floor))
    if low >= floor {
      proof the_dry_tanks(scene, draw, stretch.end, self, tallies, layers, at)
      return at
    }

    // The tanks that were dry when the next layer was last drawn on are dry again at once.
    proof below_a_layer(layers, at, scene.sizes, @dry)
    at -= 1
    hour = hour_past(supply - floor, daily_use)
    proof use_only_grows(draw.daily_use, stretch.end, hour)
    @reach(edit tallies, layers[at].dry, hour, stretch)
  }
}

// Returns the hour in which the record's use so far first passes this many millilitres.
inline fn hour_past(used: Int, daily_use: Divisor) -> Int {
  claim result >= 0
  claim every litres: Litres {
    if daily_use.value == 1000 * litres {
      total_use(litres, result) <= used < total_use(litres, result + 1)
    }
  }

  daily_use.divide(24 * used + 23)
}

// Notes that this many tanks are dry from that hour on.
inline fn Run.reach(
  edit self,
  edit tallies: [Tally],
  dry: Int,
  hour: RunHour,
  stretch: ProofOnly<Stretch>,
) {
  spec scene = stretch.scene
  spec draw = stretch.draw
  proved require scene.has_draw(draw) and @end == draw.run_end and 0 <= hour < draw.end
  proved require scene.has_sizes(tallies)
    and scene.has_run(self, tallies, draw.start)
    and @dry <= dry < tallies.size
  proved require every tank in @dry..dry {
    draw.used(hour) <= scene.supply(draw, scene.sizes[tank]) < draw.used(hour + 1)
  }

  claim self == Run { end: old @end, dry, since: hour } and scene.has_run(self, tallies, draw.start)
  claim same_tanks_and_years(old tallies, tallies)

  tallies[@dry].hours += u32(hour - @since)
  spec counted = tallies
  (@dry, @since) = (dry, hour)

  // The earliest spell wins a tie.
  if @end - hour > tallies[dry].longest_hours {
    (tallies[dry].longest_start, tallies[dry].longest_hours) = (u32(hour), u32(@end - hour))
  }

  proof spells_are_tallied(old self, self, old tallies, counted, tallies)
  proof more_tanks_run_out(scene, draw, old self, self, old tallies, tallies)
}

// Every tank's shortage, from the smallest up, in under half the memory of a list of them.
pub type Shortages { tallies: List<Tally> } where not tallies.is_empty()

// The last draw ended at hour `from`.
pub fn Sweep.finish(take self, history: ProofOnly<History>, from: ProofOnly<Hours>) -> Shortages {
  proved require @has_followed(history, from) and history.never_falls(from, history.changes.size)
  claim result.are_right(@sizes, history.changes, @years)

  spec open = self
  proof nothing_is_left(self, history, from)
  var tallies = take @tallies
  tallies[@most_dry].years += 1
  spec closed = tallies
  proof after_an_edit(open.tallies, closed, open.most_dry)

  // A tank is dry whenever any more than those below it are.
  for dry in reverse 1..tallies.size - 1 {
    invariant every at in 0..min(dry, closed.size) { tallies[at] == closed[at] }
    invariant every at in max(dry, 1)..closed.size {
      tallies[at].figures() == tallied(closed, at - 1)
        and tallies[at].years == tallied_years(closed, at - 1)
    }

    more = tallies[dry + 1]
    edit tally = tallies[dry]
    tally.hours += more.hours
    tally.spells += more.spells
    tally.years += more.years
    if (more.longest_hours, tally.longest_start) > (tally.longest_hours, more.longest_start) {
      (tally.longest_start, tally.longest_hours) = (more.longest_start, more.longest_hours)
    }
  }

  Shortages { tallies }
}

pub spec fn Shortages.are_right(self, sizes: [Volume], changes: [Change], years: YearCuts) -> Bool {
  @tallies.size == sizes.size + 1 and every tank, size in sizes {
    @tallies[tank].next_volume == size
      and @tallies[tank + 1].figures() == figures_after(changes, size, changes.size)
      and @tallies[tank + 1].years == dry_years(changes, size, years, changes.size)
  }
}

pub fn Shortages.count(self) -> Size { @tallies.size - 1 }

pub inline fn Shortages.get(self, index: Size) -> Shortage {
  require index < @count()

  tally = @tallies[index + 1]
  (start, hours) = (tally.longest_start, tally.longest_hours)
  Shortage {
    tank: @tallies[index].next_volume / millilitres_per_litre,
    dry_hours: tally.hours,
    dry_spells: tally.spells,
    dry_years: tally.years,
    longest: if hours > 0 { Spell { start, end: start + hours } } else { none },
  }
}

pub fn Shortages.list(self) -> List<Shortage> {
  claim result.size == @count() and every index, shortage in result { shortage == @get(index) }

  List.filled_by(@count(), index => @get(index))
}
