import ./samples { record_of }
import ./slow/hourly { rain_of }

const temperate = Climate { annual_rain: 800, wettest_month: 1 }

// Adds up the millimetres of rain that fall on the dates of each group.
fn totals_by(record: Record, group: fn(Date) -> Int) -> Map<Int, Int> {
  var micrometres = Map<Int, Int>()
  hourly = rain_of(record)
  for day in 0..hourly.size / 24 {
    fallen = hourly[24 * day..24 * (day + 1)].sum(rain => Int(rain))
    micrometres.get_or_insert(group(record.period.hour(24 * day).date), 0) += fallen
  }

  for _, edit total in micrometres { total /= 1000 }
  micrometres
}

test "the weather covers whole years, with their leap days" {
  record = make_up(temperate, 4, 1)
  expect record.period.start.text() == "2001-01-01T00:00"
  expect record.period.hour(record.period.hours - 1).text() == "2004-12-31T23:00"
}

test "a seed repeats its weather, and another seed doesn't" {
  expect make_up(temperate, 1, 7) == make_up(temperate, 1, 7)
  expect make_up(temperate, 1, 7) != make_up(temperate, 1, 8)
}

test "a usual year has about the climate's rain, and a drought year far less" {
  years = totals_by(make_up(temperate, 50, each(1, 2)), date => date.year).values().sorted()
  expect 720 <= years[25] <= 880
  expect years[0] < 480
}

test "the wettest month has several times the rain of the one opposite" {
  wettest_month: Month = each(1, 6)
  record = make_up(Climate { ..temperate, wettest_month }, 20, 1)
  months = totals_by(record, date => date.month)
  expect months[wettest_month] > 3 * months[wettest_month + 6]
}

test "the driest and wettest climates work" {
  expect rain_of(make_up(Climate { ..temperate, annual_rain: 0 }, 1, 1)).all(rain => rain == 0)
  expect rain_of(make_up(Climate { ..temperate, annual_rain: 12_000 }, 1, 1)).any(rain => rain > 0)
}

test "storms that overlap never add up to more than a file may hold" (seed: Int) {
  var rng = random.new(seed), showers = List<Shower>()
  for _ in 0..1000 { add_storm(edit showers, 0, 1, edit rng) }
  expect showers == [Shower { hour: 0, rain: 500_000 }]
}

// The plain way to make the same weather, with a place for every hour's rain.
fn plain_make_up(climate: Climate, years: Years, seed: Int) -> Record {
  first_day = Date { year: first_year, month: 1, day: 1 }
  days = first_day.through(Date { year: first_year + years - 1, month: 12, day: 31 })
  var rng = random.new(seed), rain = List.filled(24 * days.size, Rain(0)), drought_days_left = 0
  for day, date in days {
    if drought_days_left > 0 {
      drought_days_left -= 1
    } else if rng.chance(1.0 / (mean_years_between_droughts * days_per_year)) {
      drought_days_left = rng.between(shortest_drought_days, longest_drought_days)
    }

    share = if drought_days_left > 0 { share_of_storms_in_drought } else { 1.0 }
    storm_chance = share * climate.storms_per_hour(date.day_of_year())
    for hour in 24 * day..24 * (day + 1) {
      if rng.chance(storm_chance) { plain_add_storm(edit rain[hour..], edit rng) }
    }
  }

  record_of(Hour { date: first_day, of_day: 0 }, rain)
}

fn plain_add_storm(edit hours: [Rain], edit rng: Rng) {
  mm_per_hour = -mean_storm_mm_per_hour * (1.0 - rng.float()).ln()
  for edit rain in hours {
    tenths = (10.0 * mm_per_hour * 2.0 * rng.float()).round().to_int() else panic("it's finite")
    rain = Rain(min(rain + 100 * tenths, max_rain))
    if rng.chance(1.0 / mean_storm_hours) { return }
  }
}

test "a seed gives the plain way's weather" (climate: Climate, years: u8, seed: Int) {
  expect make_up(climate, 1 + years % 5, seed) == plain_make_up(climate, 1 + years % 5, seed)
}
