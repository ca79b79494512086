// Writes rainfall and results as CSV, for spreadsheets and other programs.
import ./budget { Row }
import ./calendar { Period }
import ./holding { Holding }
import ./levels
import ./rainfall { Record, block_hours }
import ./rainfall_file { header }
import ./sweep { Shortages }
import ./timed_lines { Cell, TimedLines }
import ./units { Rain, Volume }

// Passes a rainfall file to `add`, with a line for each of the record's hours.
pub fn write_rainfall<E>(record: Record, add: fn([u8]) fails E) {
  add("{header}\n")
  var lines = TimedLines.starting_at(record.period.start), rain = [Rain(0); block_hours]
  for first in 0..record.period.hours by block_hours {
    block = record.block(first)
    rain.fill(0)
    for shower in block.showers { rain[shower.hour - first] = shower.rain }
    lines.write(rain[..block.hours], amount => Cell.of_thousandths_trimmed(amount), add)
  }
}

// Passes a CSV file to `add`, with the level at the end of each of the record's hours.
pub fn write_levels<E>(record: Record, holding: Holding, capacity: Volume, add: fn([u8]) fails E) {
  add("time,litres\n")
  var lines = TimedLines.starting_at(record.period.start)
  levels.each_block(
    record,
    holding,
    capacity,
    block => lines.write(block, Cell.of_thousandths, add),
  )
}

// Passes a CSV file to `add`, with a line for each tank.
pub fn write_shortages<E>(period: Period, shortages: Shortages, add: fn([u8]) fails E) {
  var lines = List<u8>()
  lines.reserve(piece_bytes + 100)
  lines.extend("litres,dry_years,dry_spells,dry_hours,longest_spell_hours,longest_spell_start\n")
  for index in 0..shortages.count() {
    each = shortages.get(index)
    longest_hours = each.longest?.hours() else 0
    for number in [each.tank, each.dry_years, each.dry_spells, each.dry_hours, longest_hours] {
      lines.extend_number(number, 10)
      lines.push(',')
    }

    if each.longest is some(spell) { lines.extend(period.hour(spell.start).bytes()) }
    lines.push('\n')
    if lines.size >= piece_bytes {
      add(lines)
      lines.clear()
    }
  }

  add(lines)
}

// Passes a CSV file to `add`, with a line for each of a budget's rows.
pub fn write_budget<E>(period: Period, rows: [Row], add: fn([u8]) fails E) {
  add("from,caught,needed,short,spilled,level,dry_hours\n")
  for row in rows {
    var line = period.hour(row.start).text()
    for amount in [row.caught, row.needed, row.short, row.spilled, Int(row.level)] {
      line.add(",{amount / 1000}.{(amount % 1000).zero_pad(3)}")
    }

    add("{line},{row.dry_hours}\n")
  }
}

// Lines are passed on once there are this many bytes of them.
const piece_bytes = 32 * 1024
