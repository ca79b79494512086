// Hours, records and files for the other tests.
import random { Rng }
import time { Date }
import ./calendar { Hour, Period }
import ./csv_output
import ./holding { Holding }
import ./rainfall { Record }
import ./units { Hours, Litres, Rain, Shortage, Shower, Spell, max_litres, max_rain }

pub const budget_header = "from,caught,needed,short,spilled,level,dry_hours\n"

pub const sizes_header =
  "litres,dry_years,dry_spells,dry_hours,longest_spell_hours,longest_spell_start\n"

pub fn hour(text: Str) -> Hour { Hour.parse(text) else panic("the test's hour is valid") }

// A file with these amounts, for the hours from `first` on.
pub fn file_from(first: Str, amounts: [Str]) -> Text {
  start = hour(first)
  var file = "time,rain_mm\n"
  for hour, amount in amounts { file.add("{start.plus(hour) else start},{amount}\n") }
  file
}

// A file with these amounts, for the first hours of 2020.
pub fn file_of(amounts: [Str]) -> Text { file_from("2020-01-01T00:00", amounts) }

// Returns the file that `weather` would print for this record.
pub fn written(record: Record) -> Text {
  var file = List<u8>()
  csv_output.write_rainfall(record, piece => file.extend(piece))
  file.into_text() else panic("a record's file is ASCII")
}

// `hourly` has the rain in every hour.
pub fn record_of(start: Hour, hourly: [Rain]) -> Record {
  var showers = List<Shower>()
  for hour, rain in hourly {
    if rain > 0 { showers.push(Shower { hour: Hours(hour), rain }) }
  }

  Record { period: Period { start, hours: hourly.size }, showers }
}

// Has storms that may be rare or never end, and anything from drizzle to the most rain allowed.
pub fn any_record(hours: Size, edit rng: Rng) -> Record {
  (gap, length) = ([1, 4, 30, 500][rng.below(4)], [1, 3, 6, 100][rng.below(4)])
  unit = [1, 100, 100, max_rain / 8][rng.below(4)]
  var hourly = List<Rain>(), is_raining = false
  for _ in 0..hours {
    if rng.below(if is_raining { length } else { gap }) == 0 { is_raining = not is_raining }
    hourly.push(Rain(if is_raining { unit * rng.below(9) } else { 0 }))
  }

  // Half of them start on a month's last day, so that even a short one reaches the next.
  day = Date { year: 2003, month: rng.between(1, 12), day: rng.between(1, 28) }
  date = if rng.below(2) == 0 { day } else { day.year_month().last_day() }
  record_of(Hour { date, of_day: rng.below(24) }, hourly)
}

// Round numbers are favoured, since they make rain meet the use exactly, and levels repeat.
pub fn any_holding(edit rng: Rng) -> Holding {
  var holding = Holding {
    roof: [0, 1, 10, 50, 100, rng.below(1000), u32.max_value()][rng.below(7)],
    runoff: [100, 100, 1, 50, 99, rng.between(1, 100)][rng.below(6)],
    daily_use: any_use(edit rng),
  }

  // It has no seasons, or a use of their own for some months or for all.
  thirds = [0, 0, 2, 3][rng.below(4)]
  for edit own in holding.seasons {
    if rng.below(3) < thirds { own = any_use(edit rng) }
  }

  holding
}

fn any_use(edit rng: Rng) -> Litres {
  [0, 1, 24, 120, 240, 240, rng.below(2000), max_litres][rng.below(8)]
}

const spellings: List<Text> = [
  "0.1", "9.9", "3", "12.5", "0.25", "0.254", "499.999", "500", "0500.000", "0", "0.0", "007",
  "1.", ".5", "+2", "1e2", "-0", "0.1000", "00001", "0.00000000000000000000000000000",
]

// A good file, which mostly keeps to one way of spelling its lines.
pub fn any_file(start: Hour, hours: Size, edit rng: Rng) -> List<u8> {
  (separators, endings) = (["T", " "], ["\n", "\r\n", "\n\n", "\r\n\r\n"])
  (separator, ending) = (separators[rng.below(2)], endings[rng.below(2)])
  zero = ["0", "0", "0.0", "0.000", "0.0000000", "0.00000000000"][rng.below(6)]
  var file = concat([["", "\u{feff}"][rng.below(2)], "time,rain_mm", ending])
  for index in 0..hours {
    hour = start.plus(index) else break
    is_odd = rng.below(40) == 0
    file.extend(hour.text().replace("T", if is_odd { separators[rng.below(2)] } else { separator }))
    file.extend(
      ",{if rng.below(8) == 0 { spellings[rng.below(spellings.size)][..] } else { zero }}"
    )
    file.extend(if is_odd { endings[rng.below(4)] } else { ending })
  }

  file
}

// Makes one mistake in a file, which may use `byte`.
pub fn damage(edit file: List<u8>, byte: u8, edit rng: Rng) {
  at = rng.below(file.size)
  match rng.below(5) {
    0 => file[at] = byte
    1 => file[at] = "0123456789.,\r\n"[rng.below(14)]
    2 => file.insert(at, byte)
    3 => file.remove_range(at, min(at + rng.below(22), file.size))
    else => file.truncate(at)
  }
}

// A tank that's dry for 30 hours in each of that many years.
pub fn dry_in(tank: Int, years: Size) -> Shortage {
  longest: Spell? = if years > 0 { Spell { start: 48, end: 78 } } else { none }
  Shortage { tank, dry_hours: 30 * years, dry_spells: years, dry_years: years, longest }
}
