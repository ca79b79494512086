// Records for the other tests.
import random { Rng }
import time { Date }
import ./calendar { Hour, Period }
import ./holding { Holding }
import ./rainfall { Record }
import ./units { Hours, Rain, Shower, max_litres, max_rain }

// `hourly` has the rain in every hour.
pub fn record_of(start: Hour, hourly: [Rain]) -> Record {
  var showers = List<Shower>()
  for hour, rain in hourly {
    if rain > 0 { showers.push(Shower { hour: Hours(hour), rain }) }
  }

  Record { period: Period { start, hours: hourly.size }, showers }
}

// Has storms that may be rare or never end, and anything from drizzle to the most rain allowed.
pub fn any_record(hours: Size, edit rng: Rng) -> Record {
  (gap, length) = ([1, 4, 30, 500][rng.below(4)], [1, 3, 6, 100][rng.below(4)])
  unit = [1, 100, 100, max_rain / 8][rng.below(4)]
  var hourly = List<Rain>(), is_raining = false
  for _ in 0..hours {
    if rng.below(if is_raining { length } else { gap }) == 0 { is_raining = not is_raining }
    hourly.push(Rain(if is_raining { unit * rng.below(9) } else { 0 }))
  }

  date = Date { year: 2003, month: rng.between(1, 12), day: rng.between(1, 28) }
  record_of(Hour { date, of_day: rng.below(24) }, hourly)
}

// Round numbers are favoured, since they make rain meet the use exactly, and levels repeat.
pub fn any_holding(edit rng: Rng) -> Holding {
  Holding {
    roof: [0, 1, 10, 50, 100, rng.below(1000), u32.max_value()][rng.below(7)],
    daily_use: [0, 1, 24, 120, 240, 240, rng.below(2000), max_litres][rng.below(8)],
  }
}
