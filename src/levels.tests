import random
import ./plain
import ./samples { any_holding, any_record }
import ./slow/hourly { changes_of, rain_of }

test "every hour's level is the plain simulation's" (seed: Int, capacity: Volume) {
  var rng = random.new(seed)
  hours = [1, block_hours - 1, block_hours, block_hours + 1, 2 * block_hours + 99][rng.below(5)]
  (record, holding) = (any_record(hours, edit rng), any_holding(edit rng))
  for size in [capacity, Volume(rng.below(10_000_000))] {
    var found = List<Volume>()
    each_block(record, holding, size, levels => found.extend(levels))
    expect found == plain.levels(changes_of(holding, record.period.start, rain_of(record)), size)
  }
}
