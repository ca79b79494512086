import random
import ./calendar { Hour }
import ./samples { any_holding, any_record, record_of, sizes_header, written }
import ./shortage { Survey }
import ./units { Hours, Litres }

test "shortages are written as plain formatting would" (seed: Int) {
  var rng = random.new(seed)
  record = any_record(rng.between(1, 500), edit rng)
  period = record.period
  tanks = List.filled_by([0, 1, 20, 3000][rng.below(4)], index => Litres(3 * index))
  var survey = Survey.new(any_holding(edit rng), period.start, :from(period.start.date), tanks)
  survey.add(record.showers)
  shortages = survey.finish(Hours(period.hours))

  var plain: Text = sizes_header
  for each in shortages.list() {
    longest = each.longest.map(spell => "{spell.hours()},{period.hour(spell.start)}") else "0,"
    plain.add("{each.tank},{each.dry_years},{each.dry_spells},{each.dry_hours},{longest}\n")
  }

  var file = List<u8>()
  write_shortages(period, shortages, piece => file.extend(piece))
  expect file == plain.bytes
}

type Thousandths = Decimal(3)

test "a record of several blocks is written as plain formatting would" (start: Hour, seed: Int) {
  var rng = random.new(seed), plain = "time,rain_mm\n", hourly = List<Rain>()
  for index in 0..rng.between(1, 3 * block_hours) {
    hour = start.plus(index) else break
    rain = Rain(rng.below(2) * rng.below(3000))
    hourly.push(rain)
    plain.add("{hour},{Thousandths.units(rain).text().without_trailing_zeros()}\n")
  }

  expect written(record_of(start, hourly)) == plain
}
