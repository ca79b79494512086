// Turns rainfall into what each hour adds to a smallholding's tank, or takes from it.
import time { Month }
import ./calendar { Hour }
import ./seasons { MonthlyUse, no_seasons }
import ./units {
  Change, Hours, Litres, Rain, Shower, max_hours, max_volume, rain_before, rain_in, volume_of,
}

pub type SquareMetres = Int where 0 <= it <= u32.max_value(), "has to be from 0 to 4,294,967,295"

// The percentage of a roof's rain that reaches the tank.
pub type Runoff = Int where 1 <= it <= 100, "has to be a whole number from 1 to 100"

pub data Holding {
  roof: SquareMetres,
  runoff: Runoff = 100,
  daily_use: Litres,  // for the months that no season covers
  seasons: MonthlyUse = no_seasons,
}

// The exact share of this many micrometres of rain, in hundredths of a millilitre.
pub spec fn Holding.share_of(self, rain: Int) -> Int {
  opaque

  claim if rain >= 0 { result >= 0 }
  claim if rain == 0 { result == 0 }

  rain * @roof * @runoff
}

// The millilitres that reach the tank from a record's first micrometres of rain.
pub spec fn Holding.total_catch(self, rain: Int) -> Int { @share_of(rain) / 100 }

// What this hour catches, in a record that has these showers.
pub spec fn Holding.caught_in(self, showers: [Shower], hour: Int) -> Int {
  opaque

  claim result >= 0

  @total_catch(rain_before(showers, hour + 1)) - @total_catch(rain_before(showers, hour))
}

// The hundredths of a millilitre that a record's catch so far has left over for its next rain.
pub type Carry = Int where 0 <= it < 100

// The carry as this hour begins.
pub spec fn Holding.carry_at(self, showers: [Shower], hour: Int) -> Carry {
  opaque

  claim if hour == 0 or @runoff == 100 { result == 0 }

  @share_of(rain_before(showers, hour)) % 100
}

pub proof fn an_hour_passes_on_its_carry(holding: Holding, showers: [Shower], hour: Int) {
  require hour >= 0

  spec due = holding.carry_at(showers, hour) + holding.share_of(rain_in(showers, hour))
  claim holding.caught_in(showers, hour) == due / 100
  claim holding.carry_at(showers, hour + 1) == due % 100
}

pub proof fn nothing_is_caught_without_rain(
  holding: Holding,
  showers: [Shower],
  from: Int,
  to: Int,
) {
  require 0 <= from <= to, every hour in from..to { rain_in(showers, hour) == 0 }
  decreases to
  claim every hour in from..to { holding.caught_in(showers, hour) == 0 }
  claim holding.carry_at(showers, to) == holding.carry_at(showers, from)

  if from < to {
    nothing_is_caught_without_rain(holding, showers, from, to - 1)
  }
}

// Returns the whole millilitres that reach the tank from the record's next rain.
pub inline fn Holding.collect(self, rain: Rain, edit carry: Carry) -> Size {
  claim 100 * result + carry == old carry + @share_of(rain)

  if @runoff == 100 { return rain * @roof }  // This is only for speed.
  hundredths = carry + rain * @roof * @runoff
  carry = hundredths % 100
  hundredths / 100
}

pub fn Holding.has_seasons(self) -> Bool { @seasons.any(own => own is not none) }

pub fn Holding.daily_use_in(self, month: Month) -> Litres { @seasons[month - 1] else @daily_use }

// The daily use that applies to this hour of a record that has this start.
pub spec fn Holding.daily_use_at(self, start: Hour, hour: Int) -> Litres {
  @seasons[start.month_after(hour) - 1] else @daily_use
}

// A daily use that holds at least until the record's hour `end`.
pub data SteadyUse { daily_use: Litres, end: Hours }

pub spec fn Holding.is_steady(self, start: Hour, from: Int, steady: SteadyUse) -> Bool {
  opaque

  every hour in from..steady.end { @daily_use_at(start, hour) == steady.daily_use }
}

// Returns the use from this hour to the end of its month, or for good if there are no seasons.
pub fn Holding.use_from(self, start: Hour, hour: Hours) -> SteadyUse {
  claim @is_steady(start, hour, result) and (hour < result.end or result.end == max_hours)

  if not @has_seasons() { return SteadyUse { daily_use: @daily_use, end: max_hours } }
  (month, end) = start.month_at(hour)
  SteadyUse { daily_use: @daily_use_in(month), end }
}

// The millilitres that a record's first hours use, if each of its days uses this much.
pub spec fn total_use(daily_use: Litres, hours: Int) -> Int { hours * (1000 * daily_use) / 24 }

pub spec fn hour_use(daily_use: Litres, hour: Int) -> Int {
  total_use(daily_use, hour + 1) - total_use(daily_use, hour)
}

// What an hour that catches this much adds to the tank. A gain stops at `max_volume`.
pub spec fn Holding.net(self, start: Hour, hour: Int, caught: Int) -> Change {
  require hour >= 0, caught >= 0

  proof every_hour_uses_its_share(@daily_use_at(start, hour), hour)

  Change(min(caught - hour_use(@daily_use_at(start, hour), hour), max_volume))
}

// The changes in the first hours of a record that has this start and these showers.
pub spec fn Holding.changes_from(self, start: Hour, showers: [Shower], hours: Int) -> [Change] {
  opaque

  require hours >= 0
  claim result.size == hours
  claim every hour in 0..hours { result[hour] == @net(start, hour, @caught_in(showers, hour)) }

  range_list(0, hours).map(hour => @net(start, hour, @caught_in(showers, hour)))
}

// However many hours go by, they catch no more than their exact share, and under a millilitre less.
pub proof fn no_rain_is_lost_to_rounding(holding: Holding, showers: [Shower], hours: Int) {
  require hours >= 0
  decreases hours

  spec rain = range_list(0, hours).sum(hour => rain_in(showers, hour))
  spec caught = range_list(0, hours).sum(hour => holding.caught_in(showers, hour))
  claim 0 <= rain * holding.roof * holding.runoff - 100 * caught < 100
  claim rain == rain_before(showers, hours) and caught == holding.total_catch(rain)

  if hours > 0 { no_rain_is_lost_to_rounding(holding, showers, hours - 1) }
}

// This covers every roof at 100%, which is its own area.
pub proof fn whole_square_metres_catch_all_their_rain(
  holding: Holding,
  area: SquareMetres,
  start: Hour,
  showers: [Shower],
  hours: Int,
) {
  require hours >= 0, holding.roof * holding.runoff == 100 * area

  spec lossless = Holding { ..holding, roof: area, runoff: 100 }
  claim every hour in 0..hours {
    holding.caught_in(showers, hour) == rain_in(showers, hour) * area
  }

  claim holding.changes_from(start, showers, hours) == lossless.changes_from(start, showers, hours)
}

pub proof fn use_only_grows(daily_use: Litres, earlier: Int, later: Int) {
  claim if 0 <= earlier <= later { total_use(daily_use, earlier) <= total_use(daily_use, later) }
}

pub proof fn every_hour_uses_its_share(daily_use: Litres, hour: Int) {
  require hour >= 0

  spec use = hour_use(daily_use, hour)
  claim 0 <= use and (24 * use - 1000 * daily_use).abs() < 24
}

// Returns the millilitres that are used in this hour of the record. A day's use is spread as evenly
// as whole millilitres allow.
pub inline fn use_in(daily_use: Litres, hour: Size) -> Int {
  claim 0 <= result and (24 * result - 1000 * daily_use).abs() < 24
  claim result == hour_use(daily_use, hour)

  daily = Int(volume_of(daily_use))
  prove hour * daily == 24 * (hour / 24 * daily) + hour % 24 * daily
  (hour % 24 + 1) * daily / 24 - (hour % 24) * daily / 24
}

// Returns the millilitres that are used in all of the record's hours before this one.
pub inline fn used_before(daily_use: Litres, hour: Hours) -> Size {
  claim result == total_use(daily_use, hour)

  Size(u64(hour) * u64(volume_of(daily_use)) / 24)
}

// A calendar day is within one month, and may begin at any hour of a record.
pub proof fn a_day_uses_the_daily_amount(daily_use: Litres, first: Int) {
  require first >= 0
  claim range_list(first, first + 24).sum(hour => hour_use(daily_use, hour)) == 1000 * daily_use

  use_so_far(daily_use, first, first + 24)
}

proof fn use_so_far(daily_use: Litres, first: Int, end: Int) {
  require 0 <= first <= end
  decreases end
  claim range_list(first, end).sum(hour => hour_use(daily_use, hour))
    == total_use(daily_use, end) - total_use(daily_use, first)

  if first < end { use_so_far(daily_use, first, end - 1) }
}
