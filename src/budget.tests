import random
import ./averages
import ./plain
import ./samples { any_holding, any_record, hour, record_of }
import ./slow/hourly { changes_of, rain_of }
import ./slow/surveyed { measure }
import ./units { Rain, max_litres, max_rain, max_volume, volume_of }

fn row_starts(first: Str, hours: Size, interval: Interval) -> List<Text> {
  record = record_of(hour(first), List.filled(hours, Rain(0)))
  found = rows(record, Holding { roof: 1, daily_use: 1 }, 0, interval)
  found.map(row => record.period.hour(row.start).text())
}

test "there's a row for each month that the record touches, and for no other" {
  expect row_starts("2020-01-31T23:00", 1, :month) == ["2020-01-31T23:00"]
  expect row_starts("2020-01-31T23:00", 1 + 29 * 24, :month).size == 2
  expect row_starts("2020-01-31T23:00", 2 + 29 * 24, :month)
    == ["2020-01-31T23:00", "2020-02-01T00:00", "2020-03-01T00:00"]
  expect row_starts("9999-12-31T22:00", 2, each(Interval.all)) == ["9999-12-31T22:00"]
}

test "years begin on the record's anniversaries, as dry years do" {
  expect row_starts("2003-07-09T05:00", 366 * 24, :year) == ["2003-07-09T05:00"]
  expect row_starts("2003-07-09T05:00", 366 * 24 + 1, :year)
    == ["2003-07-09T05:00", "2004-07-09T05:00"]
  expect row_starts("2020-02-29T05:00", 5 * 365 * 24, :year).map(start => copy start[..10])
    == ["2020-02-29", "2021-02-28", "2022-02-28", "2023-02-28", "2024-02-29"]
}

test "every row balances, and agrees with the tank's levels and figures" (seed: Int) {
  var rng = random.new(seed)
  (record, drawn) = (any_record(rng.between(1, 1600), edit rng), any_holding(edit rng))
  holding = Holding { ..drawn, roof: min(drawn.roof, max_roof) }
  tank = [0, rng.below(50), rng.below(5000), max_litres][rng.below(4)]
  found = rows(record, holding, volume_of(tank), Interval.all[rng.below(2)])
  levels = plain.levels(changes_of(holding, record.period.start, rain_of(record)), volume_of(tank))
  var before = volume_of(tank)
  for row in found {
    expect before + row.caught + row.short == row.needed + row.spilled + row.level
    expect row.level == levels[row.end - 1]
    before = row.level
  }

  expect found.sum(row => row.dry_hours) == measure(record, holding, [tank])[0].dry_hours
  expect found.sum(row => row.caught)
    == record.showers.sum(shower => Int(shower.rain)) * holding.roof * holding.runoff / 100
  expect found.sum(row => row.needed) == averages.use_over(holding, record.period).total
}

test "a leap year of the heaviest rain on the largest roof is counted in full" {
  hours = 366 * 24
  record = record_of(hour("2004-01-01T00:00"), List.filled(hours, Rain(max_rain)))
  (caught, needed) = (hours * 500_000_000_000, 366 * 1_000_000_000)
  spilled = caught - needed
  expect rows(record, Holding { roof: max_roof, daily_use: max_litres }, max_volume, :year)
    == [Row { start: 0, end: Hours(hours), caught, needed, spilled, level: max_volume }]
}
