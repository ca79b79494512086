// Writes the results, for people and as CSV.
import ./rainfall { Record }
import ./units { Volume }

// Its units are millilitres, like Volume's.
type ExactLitres = Decimal(3)

// Passes a CSV file to `add`, with the level at the end of each of the record's hours.
pub fn write_levels<E>(record: Record, levels: [Volume], add: fn([u8]) fails E) {
  require levels.size == record.rain.size

  add("time,litres\n")
  for index, level in levels { add("{record.hour(index)},{ExactLitres.units(level)}\n") }
}
