// Hours on the calendar, with no time zone or clock changes.
import time { Date }
import ./units { Hours, max_hours }

const days_in_400_years = 146_097
const days_before_1970 = 719_528

// The start of an hour, written as 2001-01-31T09:00.
pub data Hour { date: Date, of_day: HourOfDay }

// The lengths of 2001-01-31 and of 2001-01-31T09:00.
pub const date_bytes = 10
pub const time_bytes = 16

pub type HourOfDay = Int where 0 <= it < 24

// How many hours this comes after the calendar's first.
pub spec fn Hour.number(self) -> Int {
  claim 0 <= result < max_hours

  proof time.epoch_day_round_trip(@date)

  24 * (time.epoch_day(@date) + days_before_1970) + @of_day
}

// The number of a month's first hour.
pub spec fn month_start(year: time.Year, month: time.Month) -> Int {
  opaque

  Hour { date: Date { year, month, day: 1 }, of_day: 0 }.number()
}

pub proof fn hours_count_from_the_month(hour: Hour) {
  spec date = hour.date
  claim hour.number() == month_start(date.year, date.month) + 24 * (date.day - 1) + hour.of_day
}

pub proof fn months_follow_on(year: time.Year, month: time.Month) {
  spec end = month_start(year, month) + 24 * time.month_length(year, month)
  claim if month < 12 { end == month_start(year, month + 1) }
  claim if month == 12 and year < 9999 { end == month_start(year + 1, 1) }

  time.year_length(year)
}

// The hour that this text stands for, if any.
pub spec fn spelled_hour(text: [u8]) -> Hour? {
  opaque

  claim if result is not none {
    text.size == 16 and every byte in text { byte != ',' and byte != '\n' }
  }

  if text.size != 16 or text[10] is not 'T' | ' ' or text[13..] != ":00" { return none }
  if not text[11].is_digit() or not text[12].is_digit() { return none }
  of_day = 10 * (text[11] - '0') + (text[12] - '0')
  if of_day >= 24 { return none }
  Hour { date: try time.parsed_date(text[..10]), of_day }
}

// Also accepts a space for the T, as spreadsheets write it.
pub fn Hour.parse(text: [u8]) -> Hour? {
  claim result == spelled_hour(text)

  if text.size != 16 or text[10] is not 'T' | ' ' or not text.ends_with(":00") { return none }
  date = try Date.parse(text[..10])
  Hour { date, of_day: try HourOfDay.of(try text[11..13].parse_digits(10)) }
}

pub Hour is Shown {
  fn text(self) -> Text { "{@date}T{@of_day.zero_pad(2)}:00" }
}

// Returns the bytes of a number's two digits, with the first in the low byte.
pub inline fn two_digits(number: Int) -> u16 {
  require 0 <= number < 100

  u16(0x3030 + number / 10 + 256 * (number % 10))
}

// Returns the first eight bytes of an hour's text, as in "2001-01-".
pub inline fn month_word(year: time.Year, month: time.Month) -> u64 {
  u64(two_digits(year / 100))
    | (u64(two_digits(year % 100)) << 16)
    | (u64(two_digits(month)) << 40)
    | (u64('-') << 32)
    | (u64('-') << 56)
}

// Returns the last eight bytes of an hour's text, as in "31T09:00".
pub inline fn day_word(day: time.Day, of_day: HourOfDay) -> u64 {
  u64(two_digits(day)) | (u64(two_digits(of_day)) << 24) | 0x30_30_3a_00_00_54_00_00
}

// Returns the same bytes as `text`, without allocating.
pub inline fn Hour.bytes(self) -> [u8; 16] {
  var bytes = [u8(0); 16]
  bytes.store_le64(0, month_word(@date.year, @date.month))
  bytes.store_le64(8, day_word(@date.day, @of_day))
  bytes
}

// Returns whether this is the very next hour. It only counts days at midnight, as that's slow.
pub fn Hour.follows(self, previous: Hour) -> Bool {
  claim result == (@number() == previous.number() + 1)

  if @of_day > 0 {
    return @of_day == previous.of_day + 1 and @date == previous.date
  }

  previous.of_day == 23 and time.days_between(previous.date, @date) == 1
}

// Returns none after the year 9999.
pub fn Hour.plus(self, hours: Size) -> Hour? {
  claim if result is some(later) {
    later.number() == @number() + hours
  } else {
    @number() + hours >= max_hours
  }

  total = @of_day + hours
  Hour { date: try @date.plus_days(total / 24), of_day: total % 24 }
}

// The month that it is this many hours later.
pub spec fn Hour.month_after(self, hours: Int) -> time.Month {
  opaque

  time.date_of_epoch_day(time.epoch_day(@date) + (@of_day + hours).floor_div(24)).month
}

// That's the month in the later hour's time, as a file writes it.
pub proof fn month_after_is_the_hours_month(start: Hour, hours: Int, later: Hour) {
  require later.number() == start.number() + hours
  claim start.month_after(hours) == later.date.month
}

proof fn a_month_of_hours(start: Hour, year: time.Year, month: time.Month, hours: Int) {
  spec into = start.number() + hours - month_start(year, month)

  require 0 <= into < 24 * time.month_length(year, month)

  claim start.month_after(hours) == month

  later = Hour { date: Date { year, month, day: into / 24 + 1 }, of_day: into % 24 }
  hours_count_from_the_month(later)
}

// Returns the month of the hour with this index, in a record that starts now, and the index of the
// hour after that month.
pub fn Hour.month_at(self, index: Size) -> (time.Month, Hours) {
  claim index < result.1 and every hour in index..result.1 { @month_after(hour) == result.0 }
  claim @number() + result.1 == max_hours or @month_after(result.1) == result.0 % 12 + 1

  Hour { date, of_day } = @plus(index) else panic("a record ends by the year 9999")
  days_left = time.days_in_month(date.year, date.month) - date.day + 1
  end = Hours(index + 24 * days_left - of_day)
  prove every hour in index..end { @month_after(hour) == date.month } by {
    a_month_of_hours(self, date.year, date.month, hour)
  }

  proof the_next_month(self, date.year, date.month, end)
  (date.month, end)
}

proof fn the_next_month(start: Hour, year: time.Year, month: time.Month, hours: Int) {
  require start.number() + hours == month_start(year, month) + 24 * time.month_length(year, month)
  claim start.number() + hours == max_hours or start.month_after(hours) == month % 12 + 1

  months_follow_on(year, month)
}

// The days from `date` to its anniversary that many years later. February 29 may become the 28th.
spec fn days_to_anniversary(date: Date, years: Int) -> Int {
  year = date.year + years
  time.day_number(year, date.month, min(date.day, time.month_length(year, date.month)))
    - time.day_number(date.year, date.month, date.day)
}

// Returns the number of days from `date` to its anniversary that many years later.
pub fn days_in_years(date: Date, years: Size) -> Int {
  claim result == days_to_anniversary(date, years)

  // The calendar repeats every 400 years. Working in its first cycles keeps clear of its last year.
  from = Date { ..date, year: date.year % 400 }
  to = from.plus_months(12 * (years % 400)) else panic("that's before the year 800")
  proof calendar_repeats(from.year, date.month, date.day, date.year / 400)
  proof calendar_repeats(to.year, date.month, to.day, date.year / 400 + years / 400)
  days_in_400_years * (years / 400) + time.days_between(from, to)
}

proof fn calendar_repeats(year: Int, month: time.Month, day: Int, cycles: Int) {
  require year >= 0, cycles >= 0
  claim time.month_length(year + 400 * cycles, month) == time.month_length(year, month)
  claim time.day_number(year + 400 * cycles, month, day)
    == time.day_number(year, month, day) + days_in_400_years * cycles
}

// How a record is cut into years: at the anniversaries of its first day, or in tests, evenly.
pub type YearCuts = from(Date) | lasting(YearHours)

pub type YearHours = Size where it > 0

// The record's hour that begins the year with this index.
pub spec fn YearCuts.start(self, year: Int) -> Int {
  opaque

  match self {
    :from(date) => 24 * days_to_anniversary(date, year)
    :lasting(hours) => hours * year
  }
}

// Returns the hour after the year with this index.
pub fn YearCuts.end(self, year: Size) -> Size {
  claim result == @start(year + 1)

  match self {
    :from(date) => Size(24 * days_in_years(date, year + 1))
    :lasting(hours) => hours * (year + 1)
  }
}

pub proof fn years_are_in_order(years: YearCuts, earlier: Int, later: Int) {
  require 0 <= earlier <= later
  decreases later
  claim years.start(0) == 0
  claim years.start(later) - years.start(earlier) >= later - earlier

  if earlier < later { years_are_in_order(years, earlier, later - 1) }
}

pub proof fn a_year_has_365_or_366_days(date: Date, year: Int) {
  require year >= 0
  claim 365 <= days_to_anniversary(date, year + 1) - days_to_anniversary(date, year) <= 366
}

// The hours that a record covers.
pub data Period { start: Hour, hours: Size } where hours > 0 and start.plus(hours - 1) is not none

// Returns when the period's hour with this index begins.
pub fn Period.hour(self, index: Size) -> Hour {
  require index < @hours

  @start.plus(index) else panic("a period ends by the year 9999")
}

// The hours of one year, by their indexes. `end` is the hour after it, and may be past the
// period's.
pub data Year { start: Size, end: Size }

// The list has the first of these years, and enough of them to cover that many hours.
pub spec fn YearCuts.are_listed(self, list: [Year], hours: Int) -> Bool {
  hours <= @start(list.size)
    and every at, year in list { year.start == @start(at) and year.end == @start(at + 1) }
}

// Returns the years that the period reaches, which begin on the anniversaries of its first hour.
pub fn Period.years(self) -> List<Year> {
  spec cuts = YearCuts.from(@start.date)
  claim cuts.are_listed(result, @hours)
  claim result.size > 0 and cuts.start(result.size - 1) < @hours

  var years = List<Year>(), start: Size = 0
  while start < @hours {
    invariant start == cuts.start(years.size)

    end = YearCuts.from(@start.date).end(years.size)
    years.push(Year { start, end })
    start = end
  }

  years
}

// Returns how many of its years the period finishes.
pub fn Period.whole_years(self) -> Size {
  spec cuts = YearCuts.from(@start.date)
  claim cuts.start(result) <= @hours < cuts.start(result + 1)

  years = @years()
  proof years_are_in_order(cuts, years.size, years.size + 1)
  if years[years.size - 1].end == @hours { years.size } else { years.size - 1 }
}
