// The arithmetic behind the report's overview and its warning about use. It goes by the hours that
// are averaged, which are a record's whole years, or all of it if it has none.
import ./calendar { Hour, Period }
import ./gauge { Totals }
import ./holding { Holding, SteadyUse, hour_use, total_use, used_before }
import ./units { Hours, Litres, volume_of }

// An average year has 365.25 days, whether or not the record has a leap day.
const hours_per_year = 365 * 24 + 6

// Returns the micrometres of rain in an average year, rounded down.
pub fn yearly_rain(averaged: Totals) -> Int {
  Int(i128(averaged.rain) * hours_per_year / averaged.period.hours)
}

// Returns the millilitres that the roof catches in an average day, rounded down.
pub fn daily_catch(averaged: Totals, holding: Holding) -> Int {
  Int(24 * catch_in_hundredths(averaged, holding) / (100 * averaged.period.hours))
}

// Returns all that the roof catches, exactly, in hundredths of a millilitre.
fn catch_in_hundredths(averaged: Totals, holding: Holding) -> i128 {
  i128(averaged.rain) * holding.roof * holding.runoff
}

// Without seasons, every hour counts as using exactly a 24th of the daily amount. With them, it
// counts the whole millilitres that it takes from the tank. These agree over whole days, but
// otherwise the first can be a fraction of a millilitre more. So at 1 L a day, a record of one hour
// that catches 41 ml uses too much only if it has no seasons.
pub fn uses_more_than_it_catches(averaged: Totals, holding: Holding) -> Bool {
  if holding.has_seasons() {
    catch_in_hundredths(averaged, holding) / 100 < use_over(holding, averaged.period).total
  } else {
    daily_catch(averaged, holding) < volume_of(holding.daily_use)
  }
}

// The millilitres that a period's hours use in all, and the mean of their daily amounts, rounded
// down.
pub data PeriodUse { total: Int, average_day: Litres }

pub fn use_over(holding: Holding, period: Period) -> PeriodUse {
  claim result.total == use_until(holding, period.start, period.hours)

  var total = 0, daily_sum = 0, from: Hours = 0
  while from < period.hours {
    steady = holding.use_from(period.start, from)
    end = Hours(min(steady.end, period.hours))
    total += used_before(steady.daily_use, end) - used_before(steady.daily_use, from)
    daily_sum += steady.daily_use * (end - from)
    proof steady_use_adds_up(holding, period.start, steady, from, end)
    from = end
  }

  PeriodUse { total, average_day: Litres(daily_sum / period.hours) }
}

// The millilitres that the first hours of a record use, each by its own month's figure.
pub spec fn use_until(holding: Holding, start: Hour, hours: Int) -> Int {
  range_list(0, hours).sum(hour => hour_use(holding.daily_use_at(start, hour), hour))
}

proof fn steady_use_adds_up(holding: Holding, start: Hour, steady: SteadyUse, from: Int, to: Int) {
  require 0 <= from <= to <= steady.end, holding.is_steady(start, from, steady)
  decreases to
  claim use_until(holding, start, to) - use_until(holding, start, from)
    == total_use(steady.daily_use, to) - total_use(steady.daily_use, from)

  if from < to { steady_use_adds_up(holding, start, steady, from, to - 1) }
}
