// Accounts for all of one tank's water, month by month or year by year.
part budget_rules, proofs/budget

import ./calendar { Hour, YearCuts }
import ./holding { Carry, Holding, an_hour_passes_on_its_carry, hour_use, use_in }
import ./plain { is_dry, level_at }
import ./rainfall { Record }
import ./units { Change, Hours, Volume, max_hours, neighbours_give_the_order }

// A budget counts all of the rain, and on this roof a year of the heaviest fits in an Int.
const max_roof = 1_000_000
pub type Roof = Int where 0 <= it <= max_roof, "has to be from 0 to 1,000,000 for a budget"

pub type Interval = month | year

// What happened from the record's hour `start` until its hour `end`, in millilitres.
pub data Row {
  start: Hours,
  end: Hours,
  caught: Int = 0,
  needed: Int = 0,
  short: Int = 0,
  spilled: Int = 0,
  level: Volume,  // after its last hour
  dry_hours: Int = 0,
}

// Returns a row for each month or year that the record touches, for a tank that starts full.
pub fn rows(record: Record, holding: Holding, capacity: Volume, interval: Interval) -> List<Row> {
  spec tank = Tank { record, holding, capacity }

  require holding.roof <= max_roof

  // The rows take in every hour once and in order, and each is for one month or year.
  claim end_of(result) == record.period.hours
  claim every at, row in result {
    row.start == end_of(result[..at]) and tank.is_one_interval(row, interval, at)
  }

  claim every at, row in result {
    row.balances(if at == 0 { capacity } else { result[at - 1].level })
  }

  claim every row in result { tank.has_row(row) and row.is_short_just_when_dry() }

  // `size` is proved to give this count too.
  claim result.sum(row => row.dry_hours) == plain.dry_hours(tank.changes(), capacity)

  period = record.period
  var found = List<Row>(), start: Hours = 0, level = capacity, carry: Carry = 0
  while start < period.hours {
    invariant start == end_of(found) and start <= period.hours
    invariant level == (found.last()?.level else capacity) and level == tank.level(start)
    invariant interval is :month
      or start == min(YearCuts.from(period.start.date).start(found.size), period.hours)
    invariant found.sum(row => row.dry_hours) == plain.dry_hours(tank.changes()[..start], capacity)

    end = Hours(min(row_end(period.start, interval, found.size, start), period.hours))
    row = row_of(record, holding, capacity, start, end, level, edit carry)
    proof dry_hours_add_up(tank, start, end)
    found.push(row)
    (start, level) = (end, row.level)
  }

  found
}

// Returns the hour after the month or year with this index, which the row at `start` is for.
fn row_end(first_hour: Hour, interval: Interval, index: Size, start: Hours) -> Size {
  match interval {
    :month => first_hour.month_at(start).1
    :year => YearCuts.from(first_hour.date).end(index)
  }
}

// The tank holds `level` as hour `start` begins.
fn row_of(
  record: Record,
  holding: Holding,
  capacity: Volume,
  start: Hours,
  end: Hours,
  level: Volume,
  edit carry: Carry,
) -> Row {
  spec tank = Tank { record, holding, capacity }

  proved require start <= end <= record.period.hours and level == tank.level(start)
  proved require carry == holding.carry_at(record.showers, start)
  claim carry == holding.carry_at(record.showers, end)
  claim result.start == start and result.end == end and tank.has_row(result)
  claim result.balances(level) and result.is_short_just_when_dry()

  showers = record.showers[..]
  proof neighbours_give_the_order(showers)
  var next = showers.partition_point(shower => shower.hour < start)
  var steady = holding.use_from(record.period.start, start)
  var row = Row { start, end: start, level }
  for hour in start..end {
    // The row is right, and balances, after each of its hours.
    invariant row.start == start
      and row.end == hour
      and tank.has_row(row)
      and row.balances(level)
      and row.is_short_just_when_dry()
    invariant hour <= steady.end and holding.is_steady(record.period.start, hour, steady)
    invariant carry == holding.carry_at(record.showers, hour)
    invariant 0 <= next <= showers.size
      and every at, shower in showers { (at < next) == (shower.hour < hour) }

    if hour == steady.end { steady = holding.use_from(record.period.start, hour) }
    var caught = 0
    if next < showers.size and showers[next].hour == hour {
      caught = holding.collect(showers[next].rain, edit carry)
      next += 1
    }

    needed = use_in(steady.daily_use, hour)
    proof an_hour_passes_on_its_carry(holding, record.showers, hour)
    prove caught == tank.caught(hour) and needed == tank.needed(hour) and caught >= 0
    spec before = row
    row.add_hour(caught, needed, capacity)
    proof one_more_hour(tank, before, row)
  }

  row
}

inline fn Row.add_hour(edit self, caught: Int, needed: Int, capacity: Volume) {
  left = @level + caught - needed
  @end += 1
  @caught += caught
  @needed += needed
  @short += max(-left, 0)
  @spilled += max(left - capacity, 0)
  @level = Volume(left.clamp(0, capacity))
  @dry_hours += Int(left < 0)
}
