// Hours on the calendar, with no time zone or clock changes.
import time { Date }

const days_in_400_years = 146_097

// The start of an hour, written as 2001-01-31T09:00.
pub data Hour { date: Date, of_day: HourOfDay }

pub type HourOfDay = Int where 0 <= it < 24

// Also accepts a space for the T, as spreadsheets write it.
pub fn Hour.parse(text: [u8]) -> Hour? {
  if text.size != 16 or text[10] is not 'T' | ' ' or not text.ends_with(":00") { return none }
  date = try Date.parse(text[..10])
  Hour { date, of_day: try HourOfDay.of(try text[11..13].parse_digits(10)) }
}

pub Hour is Shown {
  fn text(self) -> Text { "{@date}T{@of_day.zero_pad(2)}:00" }
}

// Returns the bytes of a number's two digits, with the first in the low byte.
pub inline fn two_digits(number: Int) -> u16 {
  require 0 <= number < 100

  u16(0x3030 + number / 10 + 256 * (number % 10))
}

// Returns the first eight bytes of an hour's text, as in "2001-01-".
pub inline fn month_word(year: time.Year, month: time.Month) -> u64 {
  u64(two_digits(year / 100))
    | (u64(two_digits(year % 100)) << 16)
    | (u64(two_digits(month)) << 40)
    | (u64('-') << 32)
    | (u64('-') << 56)
}

// Returns the last eight bytes of an hour's text, as in "31T09:00".
pub inline fn day_word(day: time.Day, of_day: HourOfDay) -> u64 {
  u64(two_digits(day)) | (u64(two_digits(of_day)) << 24) | 0x30_30_3a_00_00_54_00_00
}

// Returns the same bytes as `text`, without allocating.
pub inline fn Hour.bytes(self) -> [u8; 16] {
  var bytes = [u8(0); 16]
  bytes.store_le64(0, month_word(@date.year, @date.month))
  bytes.store_le64(8, day_word(@date.day, @of_day))
  bytes
}

// Returns whether this is the very next hour. It only counts days at midnight, as that's slow.
pub fn Hour.follows(self, previous: Hour) -> Bool {
  if @of_day > 0 {
    return @of_day == previous.of_day + 1 and @date == previous.date
  }

  previous.of_day == 23 and time.days_between(previous.date, @date) == 1
}

// Returns none after the year 9999.
pub fn Hour.plus(self, hours: Size) -> Hour? {
  total = @of_day + hours
  Hour { date: try @date.plus_days(total / 24), of_day: total % 24 }
}

// Returns the number of days from `date` to its anniversary that many years later.
pub fn days_in_years(date: Date, years: Size) -> Int {
  // The calendar repeats every 400 years. Working in its first cycles keeps clear of its last year.
  from = Date { ..date, year: date.year % 400 }
  to = from.plus_months(12 * (years % 400)) else panic("that's before the year 800")
  days_in_400_years * (years / 400) + time.days_between(from, to)
}

// For a record that starts with this hour, returns the hour after its year with that index.
pub fn Hour.year_end(self, year: Size) -> Size { Size(24 * days_in_years(@date, year + 1)) }

// The hours that a record covers.
pub data Period { start: Hour, hours: Size } where hours > 0 and start.plus(hours - 1) is not none

// Returns when the period's hour with this index begins.
pub fn Period.hour(self, index: Size) -> Hour {
  require index < @hours

  @start.plus(index) else panic("a period ends by the year 9999")
}

// The hours of one year, by their indexes. `end` is the hour after it, and may be past the
// period's.
pub data Year { start: Size, end: Size }

// Returns the years that the period reaches, which begin on the anniversaries of its first hour.
pub fn Period.years(self) -> List<Year> {
  var years = List<Year>(), start: Size = 0
  while start < @hours {
    end = @start.year_end(years.size)
    years.push(Year { start, end })
    start = end
  }

  years
}
