import ../samples { hour }
import ../units { Litres, max_litres, max_rain }

const start = hour("2020-05-31T22:00")

test "a millimetre of rain on a square metre is a litre" {
  expect changes_of(Holding { roof: 50, daily_use: 240 }, start, [0, 1000, 254])
    == [-10_000, 40_000, 2700]
}

test "a fraction of a millilitre is carried to the next rain" {
  expect changes_of(Holding { roof: 1, runoff: 75, daily_use: 0 }, start, [1, 0, 1, 1, 0, 1, 1])
    == [0, 0, 1, 1, 0, 1, 0]
}

test "any 24 hours in a row use exactly the daily amount" (daily_use: Litres, first: u8) {
  changes = changes_of(Holding { roof: 0, daily_use }, start, List.filled(Int(first) + 24, Rain(0)))
  expect changes.last_items(24).sum(change => Int(change)) == -1000 * daily_use
}

test "an hour uses what it would if its month's figure were the whole record's" (holding: Holding) {
  rain = List.filled(50, Rain(0))
  may = Holding { roof: 0, daily_use: holding.seasons[4] else holding.daily_use }
  june = Holding { roof: 0, daily_use: holding.seasons[5] else holding.daily_use }
  expect changes_of(holding, start, rain)
    == changes_of(may, start, rain)[..2] + changes_of(june, start, rain)[2..]
}

test "the heaviest rain on the largest roof fills the largest tank" {
  holding = Holding { roof: u32.max_value(), daily_use: max_litres }
  expect changes_of(holding, start, [max_rain]) == [max_volume]
}
