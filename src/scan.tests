import random
import ./plain
import ./units { max_volume }

fn expect_plain_answers(changes: [Change], capacity: Volume) {
  var found = List.filled(changes.size, Volume(0))
  find_levels(changes, capacity, capacity, edit found)
  expect found == plain.levels(changes, capacity)

  // It can also carry on from any level.
  half = changes.size / 2
  var rest = List.filled(changes.size - half, Volume(0))
  find_levels(changes[half..], found[..half].last() else capacity, capacity, edit rest)
  expect rest == found[half..]
}

// Steady use, with rain in about one hour out of `rain_gap` that makes up for it on average.
fn showers(seed: Int, hours: Size, use: Int, rain_gap: Int) -> List<Change> {
  var rng = random.new(seed)
  List.filled_by(hours, _ => {
    rain = if rng.below(rain_gap) == 0 { rng.between(0, 2 * rain_gap * use) } else { 0 }
    Change(rain - use)
  })
}

test "any changes give the plain answers" (changes: List<Change>, capacity: Volume) {
  expect_plain_answers(changes, capacity)
}

test "showers give the plain answers" (seed: u32, hours: u16, capacity: u8, rain_gap: u8) {
  expect_plain_answers(showers(seed, hours % 4000, 3, 1 + rain_gap % 40), capacity)
}

test "every short length gives the plain answers" {
  capacity: Volume = each(0, 1, 9)
  for hours in 0..=100 { expect_plain_answers(showers(hours, hours, 2, 4), capacity) }
}

test "a tank that never fills or empties carries its level through every lane" {
  changes = List.filled_by(5000, hour => Change(if hour % 3 == 2 { 1 } else { -1 }))
  expect_plain_answers(changes, 100_000)
}

test "the largest changes don't overflow a lane" (seed: u32, capacity: Volume) {
  var rng = random.new(seed)
  extremes: List<Change> = [-max_volume, 1 - max_volume, -1, 0, 1, max_volume - 1, max_volume]
  changes = List.filled_by(1500, _ => extremes[rng.below(extremes.size)])
  expect_plain_answers(changes, capacity)
  expect_plain_answers(changes, max_volume)
}
