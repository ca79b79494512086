import random
import ./plain
import ./units { max_volume }

fn expect_plain_answers(changes: [Change], capacity: Volume) {
  expect Scan.new(changes).dry_spells(capacity) == plain.dry_spells(changes, capacity)
}

// Steady use, with rain in about one hour out of `rain_gap` that makes up for it on average.
fn showers(seed: Int, hours: Size, use: Int, rain_gap: Int) -> List<Change> {
  var rng = random.new(seed)
  List.filled_by(hours, _ => {
    rain = if rng.below(rain_gap) == 0 { rng.between(0, 2 * rain_gap * use) } else { 0 }
    Change(rain - use)
  })
}

test "any changes give the plain answers" (changes: List<Change>, capacity: Volume) {
  expect_plain_answers(changes, capacity)
}

test "showers give the plain answers" (seed: u32, hours: u16, capacity: u8, rain_gap: u8) {
  expect_plain_answers(showers(seed, hours % 4000, 3, 1 + rain_gap % 40), capacity)
}

test "every short length gives the plain answers" {
  capacity: Volume = each(0, 1, 9)
  for hours in 0..=100 { expect_plain_answers(showers(hours, hours, 2, 4), capacity) }
}

test "a tank that never fills or empties carries its level through every lane" {
  changes = List.filled_by(5000, hour => Change(if hour % 3 == 2 { 1 } else { -1 }))
  expect_plain_answers(changes, 100_000)
}

test "the largest changes don't overflow a lane" (seed: u32, capacity: Volume) {
  var rng = random.new(seed)
  extremes: List<Change> = [-max_volume, 1 - max_volume, -1, 0, 1, max_volume - 1, max_volume]
  changes = List.filled_by(1500, _ => extremes[rng.below(extremes.size)])
  expect_plain_answers(changes, capacity)
  expect_plain_answers(changes, max_volume)
}

test "one spell can cross every lane, and ends with the record" {
  hours: Size = each(1023, 1024, 1025, 2048)
  expect Scan.new(List.filled(hours, Change(-1))).dry_spells(3) == [Spell { start: 3, end: hours }]
}

test "a spell can start or end at the edge of a word or a lane" {
  start = each(0, 31, 32, 63, 64)
  end = each(65, 96, 127, 128, 2047, 2048)
  changes = List.filled_by(2048, hour => Change(if start <= hour < end { -1 } else { 0 }))
  expect Scan.new(changes).dry_spells(0) == [Spell { start, end }]
}
