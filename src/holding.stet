// Turns rainfall into what each hour adds to a smallholding's tank, or takes from it. That's what
// the roof catches, less what's used, and each of those has a part of its own.
part holding_catch, holding_use

import time { Month }
import ./calendar { Hour }
import ./seasons { MonthlyUse, no_seasons }
import ./units {
  Change, Hours, Litres, Rain, Shower, max_hours, max_volume, rain_before, rain_in, volume_of,
}

pub type SquareMetres = Int where 0 <= it <= u32.max_value(), "has to be from 0 to 4,294,967,295"

// The percentage of a roof's rain that reaches the tank.
pub type Runoff = Int where 1 <= it <= 100, "has to be a whole number from 1 to 100"

pub data Holding {
  roof: SquareMetres,
  runoff: Runoff = 100,
  daily_use: Litres,  // for the months that no season covers
  seasons: MonthlyUse = no_seasons,
}

// What an hour that catches this much adds to the tank. A gain stops at `max_volume`.
pub spec fn Holding.net(self, start: Hour, hour: Int, caught: Int) -> Change {
  require hour >= 0, caught >= 0

  proof every_hour_uses_its_share(@daily_use_at(start, hour), hour)

  Change(min(caught - hour_use(@daily_use_at(start, hour), hour), max_volume))
}

// The changes in the first hours of a record that has this start and these showers.
pub spec fn Holding.changes_from(self, start: Hour, showers: [Shower], hours: Int) -> [Change] {
  opaque

  require hours >= 0
  claim result.size == hours
  claim every hour in 0..hours { result[hour] == @net(start, hour, @caught_in(showers, hour)) }

  range_list(0, hours).map(hour => @net(start, hour, @caught_in(showers, hour)))
}

// This covers every roof at 100%, which is its own area.
pub proof fn whole_square_metres_catch_all_their_rain(
  holding: Holding,
  area: SquareMetres,
  start: Hour,
  showers: [Shower],
  hours: Int,
) {
  require hours >= 0, holding.roof * holding.runoff == 100 * area

  spec lossless = Holding { ..holding, roof: area, runoff: 100 }
  claim every hour in 0..hours {
    holding.caught_in(showers, hour) == rain_in(showers, hour) * area
  }

  claim holding.changes_from(start, showers, hours) == lossless.changes_from(start, showers, hours)
}
