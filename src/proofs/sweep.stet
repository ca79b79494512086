// Ties the sweep's layers and tallies to the plain simulation of each tank, draw by draw.
part of sweep

// All that decides the figures.
pub spec data Scene { history: History, sizes: List<Volume>, years: YearCuts }

pub spec fn Scene.is_valid(self) -> Bool {
  (every size in @sizes { size <= @history.capacity }) and every big in 0..@sizes.size {
    every small in 0..big { @sizes[small] <= @sizes[big] }
  }
}

spec fn Scene.level(self, size: Volume, hour: Int) -> Int { level_at(@history.changes, size, hour) }

spec fn Scene.is_dry(self, size: Volume, hour: Int) -> Bool { is_dry(@history.changes, size, hour) }

spec fn Scene.figures(self, size: Volume, hour: Int) -> Figures {
  figures_after(@history.changes, size, hour)
}

// A tank runs out during the draw if the record's use so far passes this.
spec fn Scene.supply(self, draw: Draw, size: Volume) -> Int {
  @level(size, draw.start) + draw.drizzle + draw.used(draw.start)
}

// The largest tank's level as this hour of the draw begins, or -1 if it has run dry.
spec fn Scene.low(self, draw: Draw, hour: Int) -> Int {
  if hour == draw.start { return draw.start_level }
  max(draw.start_level + draw.drizzle + draw.used(draw.start) - draw.used(hour), -1)
}

spec fn Scene.has_draw(self, draw: Draw) -> Bool {
  @history.only_uses(draw.start, draw.end, draw.daily_use, draw.drizzle)
    and draw.start_level == @history.level(draw.start)
    and draw.end_level == @history.level(draw.end)
    and draw.end <= draw.run_end
    and @history.always_falls(draw.start, draw.run_end)
}

pub spec fn Sweep.scene(self, history: History) -> Scene {
  Scene { history, sizes: @sizes, years: @years }
}

// What holds between calls: the sweep has followed every tank through the hours before `now`.
pub spec fn Sweep.has_followed(self, history: History, now: Int) -> Bool {
  opaque

  scene = @scene(history)
  scene.is_valid()
    and 0 <= now <= history.changes.size
    and @level == history.level(now)
    and scene.has_sizes(@tallies)
    and scene.has_layers(@layers, @top, now)
    and scene.has_figures(@tallies, now)
    and scene.has_years(@tallies, @year, @most_dry, now)
}

spec fn Scene.has_sizes(self, tallies: [Tally]) -> Bool {
  tallies.size == @sizes.size + 1
    and tallies[@sizes.size].next_volume == max_volume + 2
    and every tank, size in @sizes { tallies[tank].next_volume == size }
}

spec fn Scene.has_layers(self, layers: [Layer], top: Int, now: Int) -> Bool {
  opaque

  claim if result {
    is_stack(layers, top, @sizes) and layers[top].rests_at(@history.level(now), @sizes)
  }

  level = @history.level(now)
  is_stack(layers, top, @sizes) and layers[top].rests_at(level, @sizes) and every size in @sizes {
    @level(size, now) == max(level - empty_at(layers, top, size), 0)
  }
}

// The layers give the level, at the draw's start, of each tank that isn't dry yet.
spec fn Scene.has_levels(self, layers: [Layer], top: Int, dry: Int, draw: Draw) -> Bool {
  every tank, size in @sizes {
    tank < dry or @level(size, draw.start) == draw.start_level - empty_at(layers, top, size)
  }
}

// Between runs.
spec fn Scene.has_figures(self, tallies: [Tally], now: Int) -> Bool {
  opaque

  all_start_by(tallies, now)
    and every tank, size in @sizes { tallied(tallies, tank) == @figures(size, now) }
}

// During a run, a dry tank has been counted to its end, and the others up to `now`.
spec fn Scene.has_run(self, run: Run, tallies: [Tally], now: Int) -> Bool {
  opaque

  claim if result { run.is_in_step(tallies) }

  run.is_in_step(tallies) and every tank in 0..@sizes.size { @has_tank(tank, run, tallies, now) }
}

spec fn Scene.has_tank(self, tank: Int, run: Run, tallies: [Tally], now: Int) -> Bool {
  require 0 <= tank < @sizes.size

  size = @sizes[tank]
  if tank < run.dry {
    run.figures(tallies, tank) == @figures(size, run.end)
      and is_always_dry(@history.changes, size, run.since, run.end)
  } else {
    run.figures(tallies, tank) == @figures(size, now) and not @is_dry(size, now - 1)
  }
}

// The years before `year` are tallied, and no tank has been dry in a later one.
spec fn Scene.has_years(self, tallies: [Tally], year: Int, most_dry: Int, now: Int) -> Bool {
  opaque

  claim if result {
    0 <= most_dry <= @sizes.size and year >= 0 and @years.start(year) <= now
  }

  0 <= most_dry <= @sizes.size
    and year >= 0
    and @years.start(year) <= now
    and every tank, size in @sizes {
      @has_tank_years(size, tallied_years(tallies, tank), year, tank < most_dry, now)
    }
}

spec fn Scene.has_tank_years(
  self,
  size: Volume,
  count: Int,
  year: Int,
  was_dry: Bool,
  now: Int,
) -> Bool {
  opaque

  (changes, new_year) = (@history.changes, @years.start(year + 1))
  count == dry_years(changes, size, @years, year)
    and was_dry == is_ever_dry(changes, size, @years.start(year), min(now, new_year))
    and not is_ever_dry(changes, size, new_year, now)
}

// Just the first `count` tanks are dry in this hour.
spec fn Scene.are_dry(self, count: Int, hour: Int) -> Bool {
  every tank, size in @sizes { (tank < count) == @is_dry(size, hour) }
}

// The hours of a draw that are in one year.
spec data Stretch { scene: Scene, draw: Draw, start: Int, end: Int }

// What holds as this hour of a draw begins.
spec fn Scene.has_fallen(
  self,
  draw: Draw,
  hour: Int,
  run: Run,
  tallies: [Tally],
  layers: [Layer],
  top: Int,
) -> Bool {
  opaque

  claim if result {
    run.end == draw.run_end and 0 <= run.dry < tallies.size and @has_sizes(tallies)
  }

  low = @low(draw, hour)
  run.end == draw.run_end
    and run.since <= hour
    and @has_sizes(tallies)
    and @has_run(run, tallies, draw.start)
    and is_stack(layers, top, @sizes)
    and @has_levels(layers, top, run.dry, draw)
    and layers[top].floor <= low <= layers[top].peak
    and (top > 0 or low <= 0)
    and are_below(@sizes, run.dry, layers[top].peak - low)
}

// What holds partway through a stretch, when more tanks may be about to run out.
spec fn Stretch.is_falling(self, run: Run, tallies: [Tally], layers: [Layer], top: Int) -> Bool {
  low = @scene.low(@draw, @end)
  run.end == @draw.run_end
    and run.since < @end
    and @scene.has_sizes(tallies)
    and @scene.has_run(run, tallies, @draw.start)
    and is_stack(layers, top, @scene.sizes)
    and @scene.has_levels(layers, top, run.dry, @draw)
    and low <= layers[top].peak
    and (top > 0 or low <= 0)
    and every tank in 0..run.dry {
      @scene.sizes[tank] < layers[top].peak - max(low, layers[top].floor)
    }
}

// What holds between two draws, of one run or of two.
spec fn Scene.has_paused(
  self,
  now: Int,
  run: Run,
  tallies: [Tally],
  layers: [Layer],
  top: Int,
) -> Bool {
  @has_sizes(tallies)
    and @has_layers(layers, top, now)
    and if now < run.end {
      @has_run(run, tallies, now) and run.dry == layers[top].dry and run.since == now
    } else {
      @has_figures(tallies, now)
    }
}

proof fn a_run_always_falls(history: History, draws: [Draw], from: Hours, at: Int) {
  require history.has_runs(draws, from), 0 <= at < draws.size
  decreases draws.size - at
  claim draws[at].end <= draws[at].run_end
    and history.always_falls(draws[at].start, draws[at].run_end)

  if at + 1 < draws.size { a_run_always_falls(history, draws, from, at + 1) }
}

proof fn next_draw(scene: Scene, draws: [Draw], from: Hours, at: Int) {
  require scene.history.has_runs(draws, from), 0 <= at < draws.size

  spec draw = draws[at]
  spec now = end_before(draws, at, from)
  spec run_end = if at == 0 { 0 } else { draws[at - 1].run_end }
  claim scene.has_draw(draw) and scene.history.never_falls(now, draw.start)
  claim scene.history.level(now) <= draw.start_level
  claim if draw.start < run_end {
    now == draw.start and draw.run_end == run_end
  } else {
    run_end <= now and (now == 0 or now < draw.start)
  }

  a_run_always_falls(scene.history, draws, from, at)
}

proof fn after_a_gain(history: History, size: Volume, start: Int, end: Int) {
  require size <= history.capacity, history.never_falls(start, end)
  decreases end
  claim history.level(start) <= history.level(end)
  claim level_at(history.changes, size, end)
    == min(level_at(history.changes, size, start) + history.level(end) - history.level(start), size)

  if start < end { after_a_gain(history, size, start, end - 1) }
}

proof fn a_run_begins(
  scene: Scene,
  draw: Draw,
  now: Int,
  tallies: [Tally],
  was: [Layer],
  was_top: Int,
  layers: [Layer],
  top: Int,
) {
  require scene.is_valid(), scene.has_draw(draw), scene.history.never_falls(now, draw.start)
  require now == 0 or now < draw.start
  require scene.has_sizes(tallies),
    scene.has_figures(tallies, now),
    scene.has_layers(was, was_top, now)
  require is_stack(layers, top, scene.sizes),
    layers[top].floor <= draw.start_level,
    layers[top].peak == draw.start_level
  require every size in scene.sizes {
    empty_at(layers, top, size)
      == max(draw.start_level - size, min(scene.history.level(now), empty_at(was, was_top, size)))
  }

  spec run = Run { end: draw.run_end, dry: 0, since: draw.start }
  claim scene.has_fallen(draw, draw.start, run, tallies, layers, top)

  prove every size in scene.sizes {
    scene.level(size, draw.start) == draw.start_level - empty_at(layers, top, size)
  } by {
    after_a_gain(scene.history, size, now, draw.start)
  }

  prove every tank in 0..scene.sizes.size { scene.has_tank(tank, run, tallies, draw.start) } by {
    figures.over_met_hours(scene.history.changes, scene.sizes[tank], now, draw.start)
  }
}

// The prover can do without this, but it shows that both kinds of draw start from the same facts.
proof fn a_run_goes_on(
  scene: Scene,
  draw: Draw,
  run: Run,
  tallies: [Tally],
  layers: [Layer],
  top: Int,
) {
  require scene.has_draw(draw),
    run.end == draw.run_end,
    scene.has_paused(draw.start, run, tallies, layers, top)
  claim scene.has_fallen(draw, draw.start, run, tallies, layers, top)
}

proof fn stays_dry(history: History, size: Volume, start: Int, end: Int) {
  require is_dry(history.changes, size, start), history.always_falls(start, end)
  decreases end
  claim is_always_dry(history.changes, size, start, end)

  if start < end - 1 { stays_dry(history, size, start, end - 1) }
}

// A tank whose supply is passed in some hour has one spell, from then to the end of the run.
proof fn a_tank_runs_out(scene: Scene, draw: Draw, size: Volume, hour: Int) {
  require scene.has_draw(draw), not scene.is_dry(size, draw.start - 1), 0 <= hour < draw.end
  require draw.used(hour) <= scene.supply(draw, size) < draw.used(hour + 1)
  claim is_always_dry(scene.history.changes, size, hour, draw.run_end)
  claim scene.figures(size, draw.run_end)
    == scene.figures(size, draw.start).with_spell(hour, draw.run_end)

  during_a_draw(scene.history, draw.start, draw.end, draw.daily_use, draw.drizzle, size, hour)
  prove every earlier in draw.start..hour { not scene.is_dry(size, earlier) } by {
    during_a_draw(scene.history, draw.start, draw.end, draw.daily_use, draw.drizzle, size, earlier)
  }

  figures.over_met_hours(scene.history.changes, size, draw.start, hour)
  figures.over_a_spell(scene.history.changes, size, hour, draw.run_end)
}

proof fn more_tanks_run_out(
  scene: Scene,
  draw: Draw,
  was: Run,
  run: Run,
  before: [Tally],
  after: [Tally],
) {
  require scene.has_draw(draw),
    was.end == draw.run_end,
    run.end == was.end,
    was.since <= run.since,
    0 <= run.since < draw.end
  require scene.has_run(was, before, draw.start),
    run.is_in_step(after),
    after.size == scene.sizes.size + 1
  require was.dry <= run.dry, has_new_spells(was, run, before, after)
  require every tank in was.dry..run.dry {
    draw.used(run.since) <= scene.supply(draw, scene.sizes[tank]) < draw.used(run.since + 1)
  }

  claim scene.has_run(run, after, draw.start)

  prove every tank in 0..scene.sizes.size { scene.has_tank(tank, run, after, draw.start) } by {
    if was.dry <= tank < run.dry { a_tank_runs_out(scene, draw, scene.sizes[tank], run.since) }
  }
}

// Once a layer is used up, a tank that wasn't dry either runs out just then, or draws on the next.
proof fn below_a_layer(layers: [Layer], top: Int, sizes: [Volume], dry: Int) {
  require top > 0,
    is_stack(layers, top, sizes),
    are_below(sizes, dry, layers[top].peak - layers[top].floor)
  claim is_stack(layers, top - 1, sizes) and layers[top - 1].rests_at(layers[top].floor, sizes)
  claim dry <= layers[top - 1].dry
  claim every tank, size in sizes {
    tank < dry
      or empty_at(layers, top, size)
        == if tank < layers[top - 1].dry {
          Int(layers[top].floor)
        } else {
          empty_at(layers, top - 1, size)
        }
  }
}

proof fn the_dry_tanks(
  scene: Scene,
  draw: Draw,
  end: Int,
  run: Run,
  tallies: [Tally],
  layers: [Layer],
  top: Int,
) {
  require scene.has_draw(draw), draw.start < end <= draw.end, run.since < end
  require scene.has_fallen(draw, end, run, tallies, layers, top)
  claim scene.are_dry(run.dry, end - 1)

  prove every tank, size in scene.sizes { (tank < run.dry) == scene.is_dry(size, end - 1) } by {
    during_a_draw(scene.history, draw.start, draw.end, draw.daily_use, draw.drizzle, size, end - 1)
  }
}

proof fn years_over_a_gain(
  scene: Scene,
  tallies: [Tally],
  year: Int,
  most_dry: Int,
  start: Int,
  end: Int,
) {
  require scene.has_years(tallies, year, most_dry, start), scene.history.never_falls(start, end)
  claim scene.has_years(tallies, year, most_dry, end)
}

proof fn years_over_a_stretch(
  stretch: Stretch,
  before: [Tally],
  after: [Tally],
  year: Int,
  most_dry: Int,
  dry: Int,
) {
  spec scene = stretch.scene

  require scene.has_years(before, year, most_dry, stretch.start),
    scene.has_sizes(before),
    same_tanks_and_years(before, after)
  require stretch.start < stretch.end <= scene.years.start(year + 1)
  require scene.history.always_falls(stretch.start, stretch.end),
    scene.are_dry(dry, stretch.end - 1),
    dry <= scene.sizes.size

  claim scene.has_years(after, year, max(most_dry, dry), stretch.end)

  prove every tank, size in scene.sizes {
    scene.has_tank_years(
      size,
      tallied_years(after, tank),
      year,
      tank < max(most_dry, dry),
      stretch.end,
    )
  } by {
    prove every hour in stretch.start..stretch.end {
      if scene.is_dry(size, hour) { scene.is_dry(size, stretch.end - 1) }
    } by {
      stays_dry(scene.history, size, hour, stretch.end)
    }
  }
}

proof fn a_year_ends(
  scene: Scene,
  before: [Tally],
  after: [Tally],
  year: Int,
  most_dry: Int,
  now: Int,
) {
  require scene.has_years(before, year, most_dry, now),
    scene.years.start(year + 1) <= now,
    scene.has_sizes(before)
  require is_an_edit(before, after, most_dry), after[most_dry].years == before[most_dry].years + 1
  claim scene.has_years(after, year + 1, 0, now)

  years_after_an_edit(before, after, most_dry, 0)
}

proof fn years_leave_the_run(
  scene: Scene,
  draw: Draw,
  hour: Int,
  run: Run,
  before: [Tally],
  after: [Tally],
  layers: [Layer],
  top: Int,
  dry: Int,
) {
  require scene.has_fallen(draw, hour, run, before, layers, top)
  require is_an_edit(before, after, dry),
    after[dry] == Tally { ..before[dry], years: after[dry].years }
  claim scene.has_fallen(draw, hour, run, after, layers, top)

  prove every tank in 0..scene.sizes.size { scene.has_tank(tank, run, after, draw.start) } by {
    prove scene.has_tank(tank, run, before, draw.start)
  }
}

proof fn layers_after_a_draw(
  scene: Scene,
  draw: Draw,
  run: Run,
  tallies: [Tally],
  before: [Layer],
  after: [Layer],
  top: Int,
) {
  require scene.has_draw(draw),
    scene.has_fallen(draw, draw.end, run, tallies, before, top),
    scene.are_dry(run.dry, draw.end - 1)
  require 0 <= top < before.size, after.size == before.size, after[top].dry == run.dry
  require after == before.with_item_at(top, Layer { ..before[top], dry: after[top].dry })
  claim scene.has_layers(after, top, draw.end)

  same_layers(before, after, top, scene.sizes)
  during_a_draw(
    scene.history,
    draw.start,
    draw.end,
    draw.daily_use,
    draw.drizzle,
    scene.history.capacity,
    draw.end - 1,
  )
  prove every size in scene.sizes {
    scene.level(size, draw.end) == max(draw.end_level - empty_at(after, top, size), 0)
  } by {
    during_a_draw(
      scene.history,
      draw.start,
      draw.end,
      draw.daily_use,
      draw.drizzle,
      size,
      draw.end - 1,
    )
  }
}

proof fn tallies_after_a_draw(
  scene: Scene,
  draw: Draw,
  run: Run,
  before: [Tally],
  after: [Tally],
  year: Int,
  most_dry: Int,
) {
  require scene.has_draw(draw), scene.has_sizes(before), scene.has_run(run, before, draw.start)
  require scene.has_years(before, year, most_dry, draw.end), scene.are_dry(run.dry, draw.end - 1)
  require run.end == draw.run_end, run.since <= draw.end, is_an_edit(before, after, run.dry)

  spec was = before[run.dry]
  spec now = after[run.dry]

  require now == Tally { ..was, hours: now.hours, spells: now.spells }
  require now.hours == was.hours + draw.end - run.since,
    now.spells == was.spells + Int(draw.end == run.end)

  spec paused = Run { ..run, since: draw.end }
  claim scene.has_sizes(after) and scene.has_years(after, year, most_dry, draw.end)
  claim if draw.end < run.end {
    scene.has_run(paused, after, draw.end)
  } else {
    scene.has_figures(after, draw.end)
  }

  prove every tank in 0..scene.sizes.size {
    if draw.end < run.end {
      scene.has_tank(tank, paused, after, draw.end)
    } else {
      tallied(after, tank) == scene.figures(scene.sizes[tank], draw.end)
    }
  } by {
    size = scene.sizes[tank]
    one_tank_after_an_edit(before, after, run.dry, tank)
    if tank >= run.dry {
      prove every hour in draw.start..draw.end {
        if scene.is_dry(size, hour) { scene.is_dry(size, draw.end - 1) }
      } by {
        stays_dry(scene.history, size, hour, draw.end)
      }

      figures.over_met_hours(scene.history.changes, size, draw.start, draw.end)
    }
  }
}

// What the sweep has found stays true as the record grows.
pub proof fn findings_stay(sweep: Sweep, before: History, after: History, now: Int) {
  require sweep.has_followed(before, now), before.leads_to(after)
  claim sweep.has_followed(after, now)

  (was, scene) = (sweep.scene(before), sweep.scene(after))
  prove every size in scene.sizes {
    scene.level(size, now) == was.level(size, now)
      and scene.figures(size, now) == was.figures(size, now)
  } by {
    figures.figures_stay(before.changes, after.changes, size, now)
  }

  prove every tank, size in scene.sizes {
    scene.has_tank_years(
      size,
      tallied_years(sweep.tallies, tank),
      sweep.year,
      tank < sweep.most_dry,
      now,
    )
  } by {
    figures.figures_stay(before.changes, after.changes, size, now)
    figures.years_stay(before.changes, after.changes, size, sweep.years, sweep.year)
    unfold was.has_tank_years(
      size,
      tallied_years(sweep.tallies, tank),
      sweep.year,
      tank < sweep.most_dry,
      now,
    )
  }
}

// After the last draw, the tallies have the whole record's figures.
proof fn nothing_is_left(sweep: Sweep, history: History, now: Int) {
  spec changes = history.changes

  require sweep.has_followed(history, now), history.never_falls(now, changes.size)

  claim sweep.scene(history).has_sizes(sweep.tallies)
  claim every tank, size in sweep.sizes {
    tallied(sweep.tallies, tank) == figures_after(changes, size, changes.size)
      and tallied_years(sweep.tallies, tank) + Int(tank < sweep.most_dry)
        == dry_years(changes, size, sweep.years, changes.size)
  } by {
    figures.over_met_hours(changes, size, now, changes.size)
    figures.enough_years(changes, size, sweep.years, sweep.year + 1)
  }
}

proof fn empty_tallies(tallies: [Tally], from: Int) {
  require 0 <= from < tallies.size,
    every tally in tallies { tally == Tally { next_volume: tally.next_volume } }
  decreases tallies.size - from
  claim every tank in from..tallies.size {
    tallied(tallies, tank) == Figures {} and tallied_years(tallies, tank) == 0
  }

  if from + 1 < tallies.size { empty_tallies(tallies, from + 1) }
}

proof fn tanks_start_full(sweep: Sweep, history: History) {
  spec scene = sweep.scene(history)

  require history.capacity == sweep.level, history.changes.is_empty()
  require scene.is_valid(), scene.has_sizes(sweep.tallies)
  require every tally in sweep.tallies { tally == Tally { next_volume: tally.next_volume } }
  require sweep.top == 1, sweep.year == 0, sweep.most_dry == 0, sweep.layers.size == 2
  require sweep.layers[0].floor == -1,
    sweep.layers[0].peak == max_volume + 1,
    sweep.layers[0].dry == scene.sizes.size
  require sweep.layers[1] == Layer { floor: 0, peak: sweep.level, dry: 0 }

  claim sweep.has_followed(history, 0)

  empty_tallies(sweep.tallies, 0)
}
