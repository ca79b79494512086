// Writes results as CSV, for spreadsheets and other programs.
import ./rainfall { Record }
import ./shortage { Shortage }
import ./units { Volume }

// Its units are millilitres, like Volume's.
type ExactLitres = Decimal(3)

// Passes a CSV file to `add`, with the level at the end of each of the record's hours.
pub fn write_levels<E>(record: Record, levels: [Volume], add: fn([u8]) fails E) {
  require levels.size == record.rain.size

  add("time,litres\n")
  for index, level in levels { add("{record.hour(index)},{ExactLitres.units(level)}\n") }
}

// Passes a CSV file to `add`, with a line for each tank.
pub fn write_shortages<E>(record: Record, shortages: [Shortage], add: fn([u8]) fails E) {
  add("litres,dry_years,dry_spells,dry_hours,longest_spell_hours,longest_spell_start\n")
  for each in shortages {
    longest: Text = if each.longest is some(spell) {
      "{spell.hours()},{record.hour(spell.start)}"
    } else {
      "0,"
    }

    add("{each.tank},{each.dry_years},{each.dry_spells},{each.dry_hours},{longest}\n")
  }
}
