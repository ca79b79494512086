import random
import ./samples { any_holding, any_record, sizes_header }
import ./shortage { Survey }
import ./units { Hours, Litres }

test "shortages are written as plain formatting would" (seed: Int) {
  var rng = random.new(seed)
  record = any_record(rng.between(1, 500), edit rng)
  period = record.period
  tanks = List.filled_by([0, 1, 20, 3000][rng.below(4)], index => Litres(3 * index))
  var survey = Survey.new(any_holding(edit rng), period.start, :from(period.start.date), tanks)
  survey.add(record.showers)
  shortages = survey.finish(Hours(period.hours))

  var plain: Text = sizes_header
  for each in shortages.list() {
    longest = each.longest.map(spell => "{spell.hours()},{period.hour(spell.start)}") else "0,"
    plain.add("{each.tank},{each.dry_years},{each.dry_spells},{each.dry_hours},{longest}\n")
  }

  var file = List<u8>()
  write_shortages(period, shortages, piece => file.extend(piece))
  expect file == plain.bytes
}
