import random
import ./plain
import ./samples { any_holding, any_record }
import ./slow/hourly { changes_of, rain_of }

fn hours_between(start: Int, end: Int) -> List<Int> {
  List.filled_by(end - start, at => start + at)
}

test "draws are just the hours that take water, at the plain levels" (seed: Int, size: Volume) {
  var rng = random.new(seed)
  (record, holding) = (any_record(rng.between(1, 1000), edit rng), any_holding(edit rng))
  capacity = size % [1000, 1_000_000, max_volume + 1][rng.below(3)]

  var draws = Draws.new(holding, record.period.start, Volume(capacity)), found = List<Draw>()
  for showers in record.showers.chunks(rng.between(1, 150)) {
    draws.add(showers)
    found.extend(draws.whole_runs())
  }

  found.extend(draws.finish(Hours(record.period.hours)))

  changes = changes_of(holding, record.period.start, rain_of(record))
  expect found.flat_map(draw => hours_between(draw.start, draw.end))
    == hours_between(0, changes.size).filter(hour => changes[hour] < 0)

  level_before = [Volume(capacity)] + plain.levels(changes, Volume(capacity))
  for draw in found {
    expect (draw.start_level, draw.end_level) == (level_before[draw.start], level_before[draw.end])
    later = changes[draw.start..]
    expect draw.run_end == draw.start + (later.find_where(change => change >= 0) else later.size)
  }
}
