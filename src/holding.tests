import time { Date }
import ./units { max_litres, max_rain }

const start = Hour { date: Date { year: 2020, month: 5, day: 31 }, of_day: 22 }

test "a millimetre of rain on a square metre is a litre" {
  expect Holding { roof: 50, daily_use: 240 }.changes(start, [0, 1000, 254])
    == [-10_000, 40_000, 2700]
}

test "a fraction of a millilitre is carried to the next rain" {
  expect Holding { roof: 1, runoff: 75, daily_use: 0 }.changes(start, [1, 0, 1, 1, 0, 1, 1])
    == [0, 0, 1, 1, 0, 1, 0]
}

test "the catch is exact after the most rain that a record can have" {
  holding = Holding { roof: u32.max_value(), runoff: each(1, 99, 100), daily_use: 0 }
  (fallen, rate) = ((max_hours - 1) * max_rain - each(0..20), i128(holding.roof * holding.runoff))
  var carry: Carry = Carry(fallen * rate % 100)
  expect holding.collect(max_rain - 1, edit carry)
    == (fallen + max_rain - 1) * rate / 100 - fallen * rate / 100
}

test "any 24 hours in a row use exactly the daily amount" (daily_use: Litres, first: u8) {
  changes = Holding { roof: 0, daily_use }.changes(start, List.filled(Int(first) + 24, Rain(0)))
  expect changes.last_items(24).sum(change => Int(change)) == -1000 * daily_use
}

test "an hour uses what it would if its month's figure were the whole record's" (holding: Holding) {
  rain = List.filled(50, Rain(0))
  may = Holding { roof: 0, daily_use: holding.seasons[4] else holding.daily_use }
  june = Holding { roof: 0, daily_use: holding.seasons[5] else holding.daily_use }
  expect holding.changes(start, rain)
    == may.changes(start, rain)[..2] + june.changes(start, rain)[2..]
}

test "the use so far grows by each hour's" (daily_use: Litres, hours: Hours) {
  expect used_before(daily_use, 0) == 0
  if hours > 0 {
    expect used_before(daily_use, hours) - used_before(daily_use, hours - 1)
      == use_in(daily_use, hours - 1)
  }
}

test "the heaviest rain on the largest roof fills the largest tank" {
  holding = Holding { roof: u32.max_value(), daily_use: max_litres }
  expect holding.changes(start, [max_rain]) == [max_volume]
}
