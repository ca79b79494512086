test "a composed step remembers the water that overflowed" {
  storm_then_use = Step.of_hour(8, 10).then(Step.of_hour(-3, 10))
  expect storm_then_use == Step { shift: 5, floor: 0, ceiling: 7 }
  expect storm_then_use.apply(1) == 6
  expect storm_then_use.apply(9) == 7
}

test "the largest changes compose without overflow" {
  flood = Step.of_hour(max_volume, max_volume)
  drain = Step.of_hour(-max_volume, max_volume)
  expect flood.then(flood).then(drain).apply(max_volume) == 0
  expect drain.then(drain).then(flood).apply(0) == max_volume
}
