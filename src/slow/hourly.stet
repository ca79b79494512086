// Spreads a record out into a list of all its hours, for the plain simulation. The program never
// runs this: it works from the showers alone, and the tests compare the two.
import ../calendar { Hour }
import ../holding { Holding, use_in }
import ../rainfall { Record }
import ../units { Change, Rain, max_volume, rain_in }

// Returns the rain in every hour.
pub fn rain_of(record: Record) -> List<Rain> {
  claim result.size == record.period.hours
  claim every hour in 0..result.size { result[hour] == rain_in(record.showers, hour) }

  var rain = List.filled(record.period.hours, Rain(0))
  for shower in record.showers { rain[shower.hour] = shower.rain }

  rain
}

// What this hour catches, in a record that has this rain in each hour.
pub spec fn caught_from(holding: Holding, rain: [Rain], hour: Int) -> Int {
  opaque

  require 0 <= hour < rain.size
  claim result >= 0

  holding.total_catch(rain[..hour].sum() + rain[hour]) - holding.total_catch(rain[..hour].sum())
}

// Returns every hour's change, as the plain simulation takes them. It looks up each hour's month by
// itself, and takes the share of all the rain so far, so that it's a check on the faster code.
pub fn changes_of(holding: Holding, start: Hour, rain: [Rain]) -> List<Change> {
  claim result.size == rain.size
  claim every hour in 0..rain.size {
    result[hour] == holding.net(start, hour, caught_from(holding, rain, hour))
  }

  var found = List<Change>(), fallen = i128(0), caught = i128(0)
  for hour, amount in rain {
    invariant fallen == rain[..hour].sum() and caught == holding.total_catch(fallen)

    fallen += amount
    share = fallen * holding.roof * holding.runoff / 100
    prove share - caught == caught_from(holding, rain, hour)
    found.push(change_in(holding, start, hour, Size(share - caught)))
    caught = share
  }

  found
}

// Returns an hour's catch less its use. A gain stops at `max_volume`, which fills any tank.
fn change_in(holding: Holding, start: Hour, hour: Size, caught: Size) -> Change {
  claim result == min(caught - use_in(holding.daily_use_at(start, hour), hour), max_volume)
  claim result == holding.net(start, hour, caught)

  month = (start.plus(hour) else panic("a record ends by the year 9999")).date.month
  Change(min(caught - use_in(holding.daily_use_in(month), hour), max_volume))
}
