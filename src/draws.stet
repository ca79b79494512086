// Cuts a record into draws, and finds a tank's level at each with the scan.
//
// A draw is some hours that all take water from the tank, with no rain after the first. Between
// draws are hours that add water or leave it as it is. Fifty years have only some thousands.
import ./holding { Holding }
import ./scan
import ./units { Change, Hours, Shower, Volume, max_volume }

pub data Draw {
  start: Hours,
  end: Hours,  // the hour after it

  // Rain that's too light to meet an hour's use starts a new draw, but doesn't end a dry spell.
  // Draws in a row like that are a run, and this is the hour after it.
  run_end: Hours,

  // The millilitres of rain in its first hour.
  drizzle: Volume,
}

pub type Draws {
  holding: Holding,
  capacity: Volume,

  // The draws that haven't been passed on are the first `count`, and the rest is spare room. Those
  // whose runs are over are the first `ready`.
  draws: List<Draw> = [],
  count: Size = 0,
  ready: Size = 0,

  // For each draw, the gain before it and then its loss, and the level after each of those.
  changes: List<Change> = [],
  levels: List<Volume> = [],

  // The level after the last draw that was passed on.
  level: Volume = 0,

  // The draw that the next shower will end, and the gain before it. The first gain fills the tank.
  start: Hours = 0,
  drizzle: Volume = 0,
  gain: Volume = max_volume,
}

pub fn Draws.new(holding: Holding, capacity: Volume) -> Draws {
  require holding.daily_use > 0  // Otherwise no hour takes any water.

  Draws { holding, capacity }
}

fn Draws.make_room(edit self, more: Size) {
  @draws.grow_to(@count + more, Draw { start: 0, end: 0, run_end: 0, drizzle: 0 })
  @changes.grow_to(2 * (@count + more), 0)
}

// Takes the record's next showers.
pub fn Draws.add(edit self, showers: [Shower]) {
  @make_room(showers.size)
  holding = @holding
  var count = @count, ready = @ready, start = @start, drizzle = @drizzle, gain = @gain

  // What the weather does next can't be predicted, so this has no branches. It writes a draw for
  // every shower, and only counts those that have some hours.
  for shower in showers {
    @draws[count] = Draw { start, end: shower.hour, run_end: 0, drizzle }
    @changes[2 * count] = gain
    has_hours = start < shower.hour
    count += Int(has_hours)

    change = holding.change_in(shower.hour, shower.rain)
    is_gain = change >= 0
    gain = min(gain * i32(not has_hours) + max(change, 0), max_volume)
    start = shower.hour + i32(is_gain)
    drizzle = Volume(shower.rain * holding.roof * Int(not is_gain))
    ready = max(ready, count * Int(is_gain))
  }

  (@count, @ready, @start, @drizzle, @gain) = (count, ready, start, drizzle, gain)
}

// Ends the record, after this many hours.
pub fn Draws.finish(edit self, hours: Hours) {
  if @start < hours {
    @make_room(1)
    @draws[@count] = Draw { start: @start, end: hours, run_end: 0, drizzle: @drizzle }
    @changes[2 * @count] = @gain
    @count += 1
  }

  @ready = @count
}

// Passes on the draws whose runs are over, with two levels for each: at its start and at its end.
pub inline fn Draws.pass_on(edit self, handle: fn([Draw], [Volume])) {
  ready = @ready
  if ready == 0 { return }
  @find_levels()
  handle(@draws[..ready], @levels[..2 * ready])

  @draws.copy_items(ready, 0, @count - ready)
  @changes.copy_items(2 * ready, 0, 2 * (@count - ready))
  (@count, @ready) = (@count - ready, 0)
}

// Also fills in the ready draws' losses, and where their runs end.
fn Draws.find_levels(edit self) {
  (holding, ready) = (@holding, @ready)
  var next_start: Hours = 0, run_end: Hours = 0
  for index in reverse 0..ready {
    edit draw = @draws[index]
    run_end = if draw.end == next_start { run_end } else { draw.end }
    draw.run_end = run_end
    next_start = draw.start

    // A loss of `max_volume` empties any tank.
    loss = holding.used_before(draw.end) - holding.used_before(draw.start) - draw.drizzle
    @changes[2 * index + 1] = Change(-min(loss, max_volume))
  }

  @levels.grow_to(2 * ready, 0)
  scan.find_levels(@changes[..2 * ready], @level, @capacity, edit @levels[..2 * ready])
  @level = @levels[2 * ready - 1]
}
