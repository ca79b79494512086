// Water is counted in whole millilitres. A micrometre of rain on a square metre is exactly one, so
// only a share of the rain can leave a fraction, which is carried to the next shower.

pub const millilitres_per_litre = 1000

// The scan keeps levels in 32-bit vector lanes, where a level plus a change has to fit.
pub const max_litres = 1_000_000
pub const max_volume = max_litres * millilitres_per_litre

// A tank's size or a day's use, as people give them.
pub type Litres = Int where 0 <= it <= max_litres, "has to be from 0 to 1,000,000 litres"

// An hour's rain, in micrometres. The world record is under this limit of 500 mm, which keeps out
// the 999 or 999.9 that some weather stations write for a missing reading.
pub const max_rain = 500_000
pub type Rain = i32 where 0 <= it <= max_rain

// A tank's capacity, or the water that's in it, in millilitres.
pub type Volume = i32 where 0 <= it <= max_volume

pub fn volume_of(litres: Litres) -> Volume { Volume(litres * millilitres_per_litre) }

// The rain that an hour adds less the water that it uses, in millilitres.
pub type Change = i32 where -max_volume <= it <= max_volume

// The calendar has this many hours, from the year 0 to 9999.
pub const max_hours = 87_658_200

// An hour of a record, counted from its first, or a number of its hours.
pub type Hours = i32 where 0 <= it <= max_hours

// An hour that has some rain.
pub data Shower { hour: Hours, rain: Rain }

pub spec fn are_in_order(showers: [Shower]) -> Bool {
  every later in 0..showers.size {
    every earlier in 0..later { showers[earlier].hour < showers[later].hour }
  }
}

pub proof fn neighbours_give_the_order(showers: [Shower]) {
  require every at in 1..showers.size { showers[at - 1].hour < showers[at].hour }
  claim are_in_order(showers)

  if showers.size > 0 { neighbours_give_the_order(showers[..showers.size - 1]) }
}

// The rain in this hour of a record that has these showers.
pub spec fn rain_in(showers: [Shower], hour: Int) -> Rain {
  claim if every shower in showers { shower.hour != hour } { result == 0 }
  claim if are_in_order(showers) {
    every shower in showers {
      if shower.hour == hour { result == shower.rain }
    }
  }

  last = showers.last() else return 0
  if last.hour == hour { last.rain } else { rain_in(showers[..showers.size - 1], hour) }
}

// All the rain before this hour of a record that has these showers.
pub spec fn rain_before(showers: [Shower], hour: Int) -> Int {
  claim result >= 0

  if hour <= 0 { 0 } else { rain_before(showers, hour - 1) + rain_in(showers, hour - 1) }
}

pub proof fn hourly_rain_adds_up(showers: [Shower], hourly: [Rain]) {
  require every hour in 0..hourly.size { hourly[hour] == rain_in(showers, hour) }
  claim every hour in 0..=hourly.size { hourly[..hour].sum() == rain_before(showers, hour) }

  if hourly.size > 0 { hourly_rain_adds_up(showers, hourly[..hourly.size - 1]) }
}

// An unbroken run of dry hours, numbered from the record's first. `end` is the hour after it.
pub data Spell { start: Size, end: Size } where start < end

pub fn Spell.hours(self) -> Size { @end - @start }

// How often one size of tank ran dry, and for how long.
pub data Shortage {
  tank: Litres,
  dry_hours: Size,
  dry_spells: Size,
  dry_years: Size,  // years that have a dry hour
  longest: Spell?,  // the earliest, if there's a tie
}
