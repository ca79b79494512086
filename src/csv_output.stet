// Writes results as CSV, for spreadsheets and other programs.
import ./calendar { Period }
import ./holding { Holding }
import ./levels
import ./rainfall { Record }
import ./sweep { Shortages }
import ./timed_lines { Cell, TimedLines }
import ./units { Volume }

// Passes a CSV file to `add`, with the level at the end of each of the record's hours.
pub fn write_levels<E>(record: Record, holding: Holding, capacity: Volume, add: fn([u8]) fails E) {
  add("time,litres\n")
  var lines = TimedLines.starting_at(record.period.start)
  levels.each_block(
    record,
    holding,
    capacity,
    block => lines.write(block, Cell.of_thousandths, add),
  )
}

// Passes a CSV file to `add`, with a line for each tank.
pub fn write_shortages<E>(period: Period, shortages: Shortages, add: fn([u8]) fails E) {
  add("litres,dry_years,dry_spells,dry_hours,longest_spell_hours,longest_spell_start\n")
  for index in 0..shortages.count() {
    each = shortages.get(index)
    longest: Text = if each.longest is some(spell) {
      "{spell.hours()},{period.hour(spell.start)}"
    } else {
      "0,"
    }

    add("{each.tank},{each.dry_years},{each.dry_spells},{each.dry_hours},{longest}\n")
  }
}
