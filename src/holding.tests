import ./units { max_rain }

test "the catch is exact after the most rain that a record can have" {
  holding = Holding { roof: u32.max_value(), runoff: each(1, 99, 100), daily_use: 0 }
  (fallen, rate) = ((max_hours - 1) * max_rain - each(0..20), i128(holding.roof * holding.runoff))
  var carry: Carry = Carry(fallen * rate % 100)
  expect holding.collect(max_rain - 1, edit carry)
    == (fallen + max_rain - 1) * rate / 100 - fallen * rate / 100
}

test "the use so far grows by each hour's" (daily_use: Litres, hours: Hours) {
  expect used_before(daily_use, 0) == 0
  if hours > 0 {
    expect used_before(daily_use, hours) - used_before(daily_use, hours - 1)
      == use_in(daily_use, hours - 1)
  }
}
