const temperate = Climate { annual_rain: 800, wettest_month: 1 }

// Adds up the millimetres of rain that fall on the dates of each group.
fn totals_by(record: Record, group: fn(Date) -> Int) -> Map<Int, Int> {
  var micrometres = Map<Int, Int>()
  for day in 0..record.rain.size / 24 {
    fallen = record.rain[24 * day..24 * (day + 1)].sum(rain => Int(rain))
    micrometres.get_or_insert(group(record.hour(24 * day).date), 0) += fallen
  }

  for _, edit total in micrometres { total /= 1000 }
  micrometres
}

test "the weather covers whole years, with their leap days" {
  record = make_up(temperate, 4, 1)
  expect record.start.text() == "2001-01-01T00:00"
  expect record.hour(record.rain.size - 1).text() == "2004-12-31T23:00"
}

test "a seed repeats its weather, and another seed doesn't" {
  expect make_up(temperate, 1, 7) == make_up(temperate, 1, 7)
  expect make_up(temperate, 1, 7) != make_up(temperate, 1, 8)
}

test "a usual year has about the climate's rain, and a drought year far less" {
  years = totals_by(make_up(temperate, 50, each(1, 2)), date => date.year).values().sorted()
  expect 720 <= years[25] <= 880
  expect years[0] < 480
}

test "the wettest month has several times the rain of the one opposite" {
  wettest_month: Month = each(1, 6)
  record = make_up(Climate { ..temperate, wettest_month }, 20, 1)
  months = totals_by(record, date => date.month)
  expect months[wettest_month] > 3 * months[wettest_month + 6]
}

test "the driest and wettest climates work" {
  expect make_up(Climate { ..temperate, annual_rain: 0 }, 1, 1).rain.all(rain => rain == 0)
  expect make_up(Climate { ..temperate, annual_rain: 12_000 }, 1, 1).rain.any(rain => rain > 0)
}
