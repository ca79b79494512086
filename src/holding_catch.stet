// What a holding's roof catches: its share of the rain, in whole millilitres, with any fraction
// carried to the next rain.
part of holding

// The exact share of this many micrometres of rain, in hundredths of a millilitre.
pub spec fn Holding.share_of(self, rain: Int) -> Int {
  opaque

  claim if rain >= 0 { result >= 0 }
  claim if rain == 0 { result == 0 }

  rain * @roof * @runoff
}

// The millilitres that reach the tank from a record's first micrometres of rain.
pub spec fn Holding.total_catch(self, rain: Int) -> Int { @share_of(rain) / 100 }

// What this hour catches, in a record that has these showers.
pub spec fn Holding.caught_in(self, showers: [Shower], hour: Int) -> Int {
  opaque

  claim result >= 0

  @total_catch(rain_before(showers, hour + 1)) - @total_catch(rain_before(showers, hour))
}

// The hundredths of a millilitre that a record's catch so far has left over for its next rain.
pub type Carry = Int where 0 <= it < 100

// The carry as this hour begins.
pub spec fn Holding.carry_at(self, showers: [Shower], hour: Int) -> Carry {
  opaque

  claim if hour == 0 or @runoff == 100 { result == 0 }

  @share_of(rain_before(showers, hour)) % 100
}

// Returns the whole millilitres that reach the tank from the record's next rain.
pub inline fn Holding.collect(self, rain: Rain, edit carry: Carry) -> Size {
  claim 100 * result + carry == old carry + @share_of(rain)

  if @runoff == 100 { return rain * @roof }  // This is only for speed.
  hundredths = carry + rain * @roof * @runoff
  carry = hundredths % 100
  hundredths / 100
}

// However many hours go by, they catch no more than their exact share, and under a millilitre less.
pub proof fn no_rain_is_lost_to_rounding(holding: Holding, showers: [Shower], hours: Int) {
  require hours >= 0
  decreases hours

  spec rain = range_list(0, hours).sum(hour => rain_in(showers, hour))
  spec caught = range_list(0, hours).sum(hour => holding.caught_in(showers, hour))
  claim 0 <= rain * holding.roof * holding.runoff - 100 * caught < 100
  claim rain == rain_before(showers, hours) and caught == holding.total_catch(rain)

  if hours > 0 { no_rain_is_lost_to_rounding(holding, showers, hours - 1) }
}

pub proof fn an_hour_passes_on_its_carry(holding: Holding, showers: [Shower], hour: Int) {
  require hour >= 0

  spec due = holding.carry_at(showers, hour) + holding.share_of(rain_in(showers, hour))
  claim holding.caught_in(showers, hour) == due / 100
  claim holding.carry_at(showers, hour + 1) == due % 100
}

pub proof fn nothing_is_caught_without_rain(
  holding: Holding,
  showers: [Shower],
  from: Int,
  to: Int,
) {
  require 0 <= from <= to, every hour in from..to { rain_in(showers, hour) == 0 }
  decreases to
  claim every hour in from..to { holding.caught_in(showers, hour) == 0 }
  claim holding.carry_at(showers, to) == holding.carry_at(showers, from)

  if from < to {
    nothing_is_caught_without_rain(holding, showers, from, to - 1)
  }
}
