import ./units { max_litres, max_rain }

test "a millimetre of rain on a square metre is a litre" {
  expect Holding { roof: 50, daily_use: 240 }.changes([0, 1000, 254]) == [-10_000, 40_000, 2700]
}

test "any 24 hours in a row use exactly the daily amount" (daily_use: Litres, start: u8) {
  changes = Holding { roof: 0, daily_use }.changes(List.filled(Int(start) + 24, Rain(0)))
  expect changes.last_items(24).sum(change => Int(change)) == -1000 * daily_use
}

test "the use so far grows by each hour's" (daily_use: Litres, hours: Hours) {
  expect used_before(daily_use, 0) == 0
  if hours > 0 {
    expect used_before(daily_use, hours) - used_before(daily_use, hours - 1)
      == use_in(daily_use, hours - 1)
  }
}

test "the heaviest rain on the largest roof fills the largest tank" {
  holding = Holding { roof: u32.max_value(), daily_use: max_litres }
  expect holding.changes([max_rain]) == [max_volume]
}
