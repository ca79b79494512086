// Accounts for all of one tank's water, month by month or year by year.
import ./calendar { Hour, Years }
import ./holding { Holding, use_in }
import ./rainfall { Record }
import ./units { Hours, Volume }

// A budget counts all of the rain, and on this roof a year of the heaviest fits in an Int.
const max_roof = 1_000_000
pub type Roof = Int where 0 <= it <= max_roof, "has to be from 0 to 1,000,000 for a budget"

pub type Interval = month | year

// What happened from the record's hour `start` until its hour `end`, in millilitres.
pub data Row {
  start: Hours,
  end: Hours,
  caught: Int = 0,
  needed: Int = 0,
  short: Int = 0,
  spilled: Int = 0,
  level: Volume,  // after its last hour
  dry_hours: Int = 0,
}

// Returns a row for each month or year that the record touches, for a tank that starts full.
pub fn rows(record: Record, holding: Holding, capacity: Volume, interval: Interval) -> List<Row> {
  require holding.roof <= max_roof

  period = record.period
  var found = List<Row>(), start: Hours = 0, level = capacity
  while start < period.hours {
    end = Hours(min(row_end(period.start, interval, found.size, start), period.hours))
    row = row_of(record, holding, capacity, start, end, level)
    found.push(row)
    (start, level) = (end, row.level)
  }

  found
}

// Returns the hour after the month or year with this index, which the row at `start` is for.
fn row_end(first_hour: Hour, interval: Interval, index: Size, start: Hours) -> Size {
  match interval {
    :month => first_hour.month_at(start).1
    :year => Years.from(first_hour.date).end(index)
  }
}

// The tank holds `level` as hour `start` begins.
fn row_of(
  record: Record,
  holding: Holding,
  capacity: Volume,
  start: Hours,
  end: Hours,
  level: Volume,
) -> Row {
  showers = record.showers[..]
  var next = showers.partition_point(shower => shower.hour < start)
  var steady = holding.use_from(record.period.start, start)
  var row = Row { start, end: start, level }
  for hour in start..end {
    if hour == steady.end { steady = holding.use_from(record.period.start, hour) }
    var caught = 0
    if next < showers.size and showers[next].hour == hour {
      caught = showers[next].rain * holding.roof
      next += 1
    }

    row.add_hour(caught, use_in(steady.daily_use, hour), capacity)
  }

  row
}

inline fn Row.add_hour(edit self, caught: Int, needed: Int, capacity: Volume) {
  left = @level + caught - needed
  @end += 1
  @caught += caught
  @needed += needed
  @short += max(-left, 0)
  @spilled += max(left - capacity, 0)
  @level = Volume(left.clamp(0, capacity))
  @dry_hours += Int(left < 0)
}
