// Makes up hourly weather, with storms, a wet and a dry season, and droughts.
import math { tau }
import random { Rng }
import time { Date }
import ./calendar { Hour, Period }
import ./rainfall { Record }
import ./units { Hours, Rain, Shower, max_rain }

const first_year = 2001

// The calendar ends with the year 9999.
pub type Years = Int where 1 <= it <= 7999, "has to be from 1 to 7,999"

// No place on Earth is wetter than this.
pub type AnnualRain = Int where 0 <= it <= 12_000, "has to be from 0 to 12,000 mm"
pub type Month = Int where 1 <= it <= 12, "has to be from 1 to 12"

// `annual_rain` is the average for a year with no drought, in millimetres.
pub data Climate { annual_rain: AnnualRain, wettest_month: Month }

const days_per_year = 365.25
const mean_storm_hours = 6.0
const mean_storm_mm_per_hour = 1.2

// Storms are this much more likely than average at the wet season's peak, and as much less likely
// half a year later.
const season_swing = 0.7

const mean_years_between_droughts = 7.0
const shortest_drought_days = 90
const longest_drought_days = 540
const share_of_storms_in_drought = 0.35

// Returns whole calendar years of weather. The same seed always gives the same.
pub fn make_up(climate: Climate, years: Years, seed: Int) -> Record {
  first_day = Date { year: first_year, month: 1, day: 1 }
  last_day = Date { year: first_year + years - 1, month: 12, day: 31 }
  days = time.days_between(first_day, last_day) + 1

  // Every year has the same seasons.
  storms_per_hour = List.filled_by(367, day_of_year => climate.storms_per_hour(day_of_year))

  var rng = random.new(seed), showers = List<Shower>(), drought_days_left = 0, day = 0
  for year in first_day.year..=last_day.year {
    for day_of_year in 1..=Date { ..last_day, year }.day_of_year() {
      if drought_days_left > 0 {
        drought_days_left -= 1
      } else if rng.chance(1.0 / (mean_years_between_droughts * days_per_year)) {
        drought_days_left = rng.between(shortest_drought_days, longest_drought_days)
      }

      share = if drought_days_left > 0 { share_of_storms_in_drought } else { 1.0 }
      storm_chance = share * storms_per_hour[day_of_year]
      for hour in 24 * day..24 * (day + 1) {
        if rng.chance(storm_chance) { add_storm(edit showers, hour, 24 * days, edit rng) }
      }

      day += 1
    }
  }

  showers.retain(shower => shower.rain > 0)
  Record {
    period: Period { start: Hour { date: first_day, of_day: 0 }, hours: 24 * days },
    showers,
  }
}

// Returns how many storms start in an average hour at this time of year, outside a drought.
fn Climate.storms_per_hour(self, day_of_year: Int) -> F64 {
  storms_per_year = F64(@annual_rain) / (mean_storm_hours * mean_storm_mm_per_hour)
  years_from_peak = F64(day_of_year) / days_per_year - (F64(@wettest_month) - 0.5) / 12.0
  season = 1.0 + season_swing * (tau * years_from_peak).cos()
  season * storms_per_year / (24.0 * days_per_year)
}

// Adds a storm that starts in hour `start`, and is over by `end`. Most are light, and a few are
// downpours. The showers have every hour of the earlier storms, even those that got no rain.
inline fn add_storm(edit showers: List<Shower>, start: Size, end: Size, edit rng: Rng) {
  // An earlier storm may still be going.
  shared_hours = if showers.last() is some(last) { max(last.hour + 1 - start, 0) } else { 0 }
  first = showers.size - shared_hours

  mm_per_hour = -mean_storm_mm_per_hour * (1.0 - rng.float()).ln()
  for hour in start..end {
    if hour - start >= shared_hours { showers.push(Shower { hour: Hours(hour), rain: 0 }) }

    // A rain gauge reads in tenths of a millimetre.
    tenths = (10.0 * mm_per_hour * 2.0 * rng.float()).round().to_int()
      else panic("a storm's strength is finite")
    edit rain = showers[first + hour - start].rain
    rain = Rain(min(rain + 100 * tenths, max_rain))
    if rng.chance(1.0 / mean_storm_hours) { return }
  }
}
