// Finds when every size of tank is dry, from the scanned levels of the largest alone.
//
// Take an hour in which the largest tank's level falls. Go back to the last time that it was as low
// as it is now, and find its peak since. A smaller tank has missed none of the water that's been
// drawn since that peak only if it can hold it all. So the tanks that are dry in this hour are
// those that are smaller than the peak less the level, or all of them if the largest is dry.
//
// The dry tanks are always the smallest ones, so one number says which they are. Within a run of
// draws it only grows, and only the hours in which it does take any work.
import ./divisor { Divisor }
import ./draws { Draw }
import ./holding { Holding }
import ./units {
  Hours, Litres, Shortage, Spell, Volume, max_volume, millilitres_per_litre, volume_of,
}

// What has happened while exactly some number of tanks were dry.
data Tally {
  next_volume: i32,  // of the smallest tank that isn't among them
  hours: Hours = 0,
  spells: Hours = 0,  // the runs that ended with this many dry
  years: Hours = 0,   // the years in which this was the most

  // The longest time from when this many became dry to the end of that run.
  longest_start: Hours = 0,
  longest_hours: Hours = 0,
}

// Water that's in the largest tank, above `floor`, since its level was at `peak`. `dry` is how many
// tanks were dry when some of it was last drawn.
data Layer { floor: i32, peak: i32, dry: u32 }

pub type Sweep {
  holding: Holding,

  // `tallies[n]` is for n dry tanks.
  tallies: List<Tally>,

  // The newest is last, and the peaks go down. The first is below the bottom of the tank.
  layers: List<Layer>,

  // The largest tank's level after the last draw.
  level: Volume = 0,

  // The year of the last draw, and the most tanks that have been dry in it.
  year: Size = 0,
  most_dry: Size = 0,
}

pub fn Sweep.new(holding: Holding, tanks: [Litres]) -> Sweep {
  require tanks.is_sorted()

  // No level falls below -1 or rises above `max_volume`, so these two ends are never passed.
  bottom = Layer { floor: -1, peak: max_volume + 1, dry: u32(tanks.size) }
  tallies = List.filled_by(tanks.size + 1, dry => {
    Tally { next_volume: if dry < tanks.size { volume_of(tanks[dry]) } else { max_volume + 2 } }
  })

  Sweep { holding, tallies, layers: [bottom] }
}

// Takes the next whole runs of draws, with the largest tank's levels.
// `year_end` gives the hour after the record's year with that index.
pub fn Sweep.add(edit self, draws: [Draw], year_end: fn(Size) -> Size) {
  require @holding.daily_use > 0

  holding = @holding
  daily = Divisor.of(u32(volume_of(holding.daily_use)))
  edit tallies = @tallies[..]
  var top = @layers.pop() else panic("the bottom layer stays")
  var level = @level, run_end: Hours = 0, dry: Size = 0, dry_since: Hours = 0
  var new_year = year_end(@year)
  for draw in draws {
    peak = draw.start_level
    if draw.start >= run_end {
      // The gain before this run makes a new layer, which takes in those whose peaks it reaches.
      var floor: i32 = level
      while top.peak <= peak {
        floor = top.floor
        top = @layers.pop() else panic("no level reaches the bottom layer's peak")
      }

      @layers.push(top)
      top = Layer { floor, peak, dry: 0 }
      (run_end, dry, dry_since) = (draw.run_end, 0, draw.start)
    }

    // Until the tank is empty, its level in this draw is `supply` less all the use so far.
    supply = Int(peak) + draw.drizzle + holding.used_before(draw.start)
    loop {
      end = Hours(min(draw.end, new_year))
      if end > draw.start {
        low = max(supply - holding.used_before(end), -1)
        loop {
          drawn = top.peak - max(low, top.floor)
          while tallies[dry].next_volume < drawn {
            hour = hour_past(supply - top.peak + tallies[dry].next_volume, daily)
            tallies[dry].hours += hour - dry_since
            (dry, dry_since) = (dry + 1, hour)
            tallies[dry].offer_spell(hour, run_end)
          }

          if low >= top.floor { break }

          // The tanks that were dry when the next layer was last drawn on are dry again at once.
          hour = hour_past(supply - top.floor, daily)
          top = @layers.pop() else panic("no level falls below the bottom layer")
          tallies[dry].hours += hour - dry_since
          (dry, dry_since) = (top.dry, hour)
          tallies[dry].offer_spell(hour, run_end)
        }

        @most_dry = max(@most_dry, dry)
      }

      if end == draw.end { break }
      tallies[@most_dry].years += 1
      (@year, @most_dry) = (@year + 1, 0)
      new_year = year_end(@year)
    }

    level = draw.end_level
    top.dry = u32(dry)
    tallies[dry].hours += draw.end - dry_since
    tallies[dry].spells += i32(draw.end == run_end)
    dry_since = draw.end
  }

  @layers.push(top)
  @level = level
}

// Returns the hour in which the record's use so far first passes this many millilitres.
inline fn hour_past(used: Int, daily_use: Divisor) -> Hours {
  Hours(daily_use.divide(24 * used + 23))
}

// Spells have to be offered in order, so that the earliest wins a tie.
inline fn Tally.offer_spell(edit self, start: Hours, end: Hours) {
  if end - start > @longest_hours { (@longest_start, @longest_hours) = (start, end - start) }
}

// Every tank's shortage, from the smallest up, in under half the memory of a list of them.
pub type Shortages { tallies: List<Tally> } where not tallies.is_empty()

pub fn Sweep.finish(take self) -> Shortages {
  var tallies = take @tallies
  tallies[@most_dry].years += 1

  // A tank is dry whenever any more than those below it are.
  for dry in reverse 1..tallies.size - 1 {
    more = tallies[dry + 1]
    edit tally = tallies[dry]
    tally.hours += more.hours
    tally.spells += more.spells
    tally.years += more.years
    if (more.longest_hours, tally.longest_start) > (tally.longest_hours, more.longest_start) {
      (tally.longest_start, tally.longest_hours) = (more.longest_start, more.longest_hours)
    }
  }

  Shortages { tallies }
}

pub fn Shortages.count(self) -> Size { @tallies.size - 1 }

pub inline fn Shortages.get(self, index: Size) -> Shortage {
  require index < @count()

  tally = @tallies[index + 1]
  (start, hours) = (tally.longest_start, tally.longest_hours)
  Shortage {
    tank: @tallies[index].next_volume / millilitres_per_litre,
    dry_hours: tally.hours,
    dry_spells: tally.spells,
    dry_years: tally.years,
    longest: if hours > 0 { Spell { start, end: start + hours } } else { none },
  }
}

pub fn Shortages.list(self) -> List<Shortage> { List.filled_by(@count(), index => @get(index)) }
